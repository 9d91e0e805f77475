import sim
import tasks
import server/scenarios { Reply, TestClient, becomes_true, power_loss, set_disk_fault, start, wait }
import ./scenes {
  c2_over_c, lab_code_of, post_and_wait, sign_up, status_of, stray_glide, with_limits, with_server,
}

with scenarios

test "a set is queued, and then closed into its group and orbits" {
  with_server(() => {
    ann = sign_up("ann")
    expect ann.post("/sets", c2_over_c).text_at("status") == "queued"

    id = post_and_wait(ann, c2_over_c)
    set = ann.get("/sets/{id}")
    expect set.text_at("status") == "closed" and not set.contains("rejection")
    expect set.int_at("group.order") == 8 and set.text_at("group.point_group") == "2/m"
    expect set.json_at("group.centering") == "[[0,0,0],[6,6,0]]"
    expect set.text_at("group.operations.3.triplet") == "x,-y,z+1/2"
    expect set.int_at("group.orbits.size") == 6
    expect set.json_at("group.orbits.1")
      == `{"multiplicity":4,"site_symmetry":"2","site_order":2,"site_operations":[1,2],`
        + `"representative":"0,y,1/4","coordinates":["0,y,1/4","0,-y,3/4"]}`

    power_loss()
    start([])
    expect ann.get("/sets/{id}").body == set.body
  })
}

test "a stray translation is rejected, and no group is stored" {
  with_server(() => {
    ann = sign_up("ann")
    set = ann.get("/sets/{post_and_wait(ann, stray_glide)}")
    expect set.text_at("status") == "rejected" and not set.contains(`"group"`)
    expect set.text_at("rejection.reason") == "stray_translation"
    expect set.json_at("rejection.generators") == "[2]"
    expect set.text_at("rejection.product") == "g2^2"
    expect set.json_at("rejection.translation") == "[0,6,6]"
  })
}

// Work takes no simulated time, so a slow disk is what keeps the workers busy here.
test "a class that posts fifty sets doesn't stall a researcher's one" {
  with_server(() => {
    code = lab_code_of(sign_up("teacher"))
    students = List.filled_by(25, i => sign_up("student{i}", code))
    researcher = sign_up("researcher")

    set_disk_fault(:slow(1s))
    class_ids = tasks.map_index(50, i => students[i % 25].post("/sets", c2_over_c).text_at("id"))
    id = researcher.post("/sets", c2_over_c).text_at("id")
    if each(false, true) {
      power_loss()
      start([])
    }

    expect becomes_true(1m, () => status_of(researcher, id) == "closed")
    statuses = tasks.map_index(50, i => status_of(students[i % 25], class_ids[i]))
    expect statuses.count(status => status == "queued") >= 30

    expect becomes_true(1m, () => status_of(students[24], class_ids[49]) == "closed")
  })
}

const small_queue = Limits { queue_capacity: 16 }

fn post_many(member: TestClient, count: Int) {
  _ = tasks.map_index(count, _ => member.post("/sets", c2_over_c).text_at("id"))
}

fn queued_count(member: TestClient) -> Int { member.get("/sets?limit=200").body.count(`"queued"`) }

test "a backlog is all answered and doesn't stall another lab, whether or not it fits in the queue" {
  (lab_count, backlog, own_count) = each((1, 150, 10), (15, 10, 1))
  with_limits(each(Limits {}, small_queue), () => {
    classes = List.filled_by(lab_count, i => sign_up("class{i}"))
    researcher = sign_up("researcher")

    set_disk_fault(:slow(1s))
    for class in classes { post_many(class, backlog) }
    post_many(researcher, own_count)
    if each(false, true) {
      power_loss()
      start([])
    }

    before = classes.sum(queued_count)
    expect becomes_true(2m, () => queued_count(researcher) == 0)
    expect before >= 80 and classes.sum(queued_count) >= before - 50
    expect becomes_true(2m, () => classes.sum(queued_count) == 0)
  })
}

test "an answer that couldn't be saved doesn't wait for another lab's backlog" {
  with_limits(each(Limits {}, small_queue), () => {
    (class, researcher) = (sign_up("class"), sign_up("researcher"))
    set_disk_fault(:slow(1s))
    post_many(researcher, 12)
    set_disk_fault(:full)
    wait(3s)
    expect queued_count(researcher) > 0

    set_disk_fault(:slow(1s))
    post_many(class, 150)
    expect becomes_true(2m, () => queued_count(researcher) == 0)
    expect queued_count(class) >= 75
  })
}

test "a set whose job runs out of time has failed for good, and holds up no other" {
  with_limits(Limits { cpu_per_set: 2ms }, () => {
    sim.allow_panics(1)
    (ann, since) = (sign_up("ann"), scenarios.checkpoint())
    id = post_and_wait(ann, cubic)
    set = ann.get("/sets/{id}")
    expect set.text_at("status") == "failed"
    expect not set.contains(`"group"`) and not set.contains("rejection")
    expect ann.get("/sets/{id}/orbits.csv").status() == 409
    expect ann.get("/app/sets/{id}").contains("status is failed")
    expect status_of(ann, post_and_wait(ann, stray_glide)) == "rejected"

    power_loss()
    start([])
    wait(1m)
    expect status_of(ann, post_and_wait(ann, stray_glide)) == "rejected"
    expect ann.get("/sets/{id}").body == set.body
    expect since.log_lines().count(line => line.contains("a closure failed")) == 1
  })
}

const cubic = `{"name":"Pm-3m","generators":[{"rotation":[[0,-1,0],[1,0,0],[0,0,1]]},`
  + `{"rotation":[[0,0,1],[1,0,0],[0,1,0]]},{"rotation":[[-1,0,0],[0,-1,0],[0,0,-1]]}]}`

test "a job that panics ends as failed" {
  sim.allow_panics(1)
  expect outcome_of(Limits {}, () => panic("a bug")) is :failed
}

test "an answer that couldn't be saved is worked out again" {
  with_server(() => {
    ann = sign_up("ann")
    set_disk_fault(:slow(1s))
    ids = tasks.map_index(12, _ => ann.post("/sets", c2_over_c).text_at("id"))
    set_disk_fault(:full)
    wait(1m)
    expect ids.any(id => status_of(ann, id) == "queued")

    set_disk_fault(:ok)
    wait(1m)
    expect ids.all(id => status_of(ann, id) == "closed")
  })
}

test "while the disk is full, the workers don't close the whole backlog over and over" {
  with_server(() => {
    ann = sign_up("ann")
    set_disk_fault(:slow(1s))
    post_many(ann, 150)
    set_disk_fault(:full)
    since = scenarios.checkpoint()
    wait(1m)
    expect queued_count(ann) >= 100

    // Each try that fails is logged.
    expect since.log_lines().size <= 60
  })
}

test "while nothing can be saved, tries are few whatever the backlog, and none is lost" {
  (lab_count, backlog) = each((1, 12), (1, 150), (15, 10))
  with_limits(each(Limits {}, small_queue), () => {
    labs = List.filled_by(lab_count, i => sign_up("lab{i}"))
    set_disk_fault(:slow(1s))
    _ = tasks.map_index(lab_count, i => post_many(labs[i], backlog))
    set_disk_fault(each(:full, :error))
    for _ in 0..3 {
      since = scenarios.checkpoint()
      wait(1m)
      expect since.log_lines().count(line => line.contains("work_queue")) <= 60
    }

    expect labs.sum(queued_count) > 0
    set_disk_fault(:ok)
    expect becomes_true(30s, () => labs.sum(queued_count) == 0)
  })
}

fn post(member: TestClient, i: Int) -> Reply {
  member.with_header("idempotency-key", "key-{i}").post("/sets", [c2_over_c, stray_glide][i])
}

// This runs many times, with a crash, a power loss, a full disk or a failed sync at each point.
test "whatever fails, an accepted set gets its answer, and a retry doesn't post it twice" {
  set_time_limit(120s)
  with_server(() => {
    ann = sign_up("ann")
    replies = simulate(() => {
      posted = tasks.map_index(2, i => post(ann, i))
      wait(1s)
      posted
    })

    ids = tasks.map_index(2, i => post(ann, i).text_at("id"))
    for i, reply in replies {
      if reply.end is :status(202) { expect reply.text_at("id") == ids[i] }
    }

    expect becomes_true(30s, () => ids.map(id => status_of(ann, id)) == ["closed", "rejected"])
    expect scenarios.stored_rows("sets").size == 2
  })
}
