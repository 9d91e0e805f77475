// Texts of atoms and origins for tests. Their groups are in samples.tests.

// Sodium and potassium share a site of Fm-3m.
pub const mixed_site = """
  # A mixed site
  loop_
    _atom_site_type_symbol
    _atom_site_label
    _atom_site_Occupancy
    _atom_site_fract_z
    _atom_site_fract_y
    _atom_site_fract_x
    _atom_site_description
  Na1+ M1 0.650(4) 0 0 0 'mostly sodium'
  K+ 'M2' 0.35 0. 0.5 0.5
    "the rest"
  ? Cl1 . 0.5 0.5 0.5 ?
  """

pub const loop_head =
  "loop_\n_atom_site_label\n_atom_site_fract_x\n_atom_site_fract_y\n_atom_site_fract_z\n"

// Each row has a label, x, y, z and the flag that may make it a dummy.
pub fn flagged_loop(rows: [Str]) -> Text { "{loop_head}_atom_site_calc_flag\n{rows.join("\n")}" }

// Silicon's special site has a z of 2/3.
pub fn quartz(silicon_z: Str) -> Text { "Si1 0.470 0 {silicon_z}\nO1 0.4135 0.2669 0.7857" }

// Against P-1, the two oxygens share a site, and each is near its own image.
pub const split_oxygen = "O1 0.005 0 0 0.5\nNa1 0.5 0.5 0.5 0\nO2 0.995 0 0 0.25"

pub const spinel = "Mg1 0.125 0.125 0.125\nAl1 0.5 0.5 0.5\nO1 0.2624(1) 0.2624(1) 0.2624(1)"

// The same structure, as it's given in the origin at -1/8,-1/8,-1/8.
pub const spinel_in_origin_1 = "Mg1 0 0 0\nAl1 0.625 0.625 0.625\nO1 0.3874 0.3874 0.3874"

// The last can be read, but a group that has an inversion can't take it.
pub const bad_origins: List<Text> = [
  "1/4,0", "x,0,0", "0.25,0,0", "1/0,0,0", "0,1/1001,0", "1001,0,0", "", "1/5,0,0",
]

pub const bad_atom_texts: List<Text> = [
  "Na1 0 0",
  "Na1 0 0 x",
  "Na1 0 0 0 1.2",
  "Na1 0 0 100.1",
  "=Na 0 0 0",
  "# only a comment",
  "",
  mixed_site.trim_suffix(" ?"),
  mixed_site.replace("  _atom_site_fract_z\n", ""),
  mixed_site + "\nloop_",
]
