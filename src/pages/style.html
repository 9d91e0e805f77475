<style>
:root { color-scheme: light dark; font: 16px/1.5 system-ui, sans-serif; }
body { max-width: 64rem; margin: 0 auto; padding: 1rem; }
header { display: flex; justify-content: space-between; align-items: center; }
header a { color: inherit; font-weight: 600; text-decoration: none; }
table { width: 100%; border-collapse: collapse; }
th, td { padding: 0.3rem 0.6rem; border-bottom: 1px solid #8884; text-align: left; vertical-align: top; }
label { display: block; margin: 0.6rem 0; }
input, textarea, select { display: block; width: min(100%, 26rem); font: inherit; }
button { padding: 0.2rem 1rem; font: inherit; }
code { display: inline-block; margin-right: 1rem; }
td mark { display: block; }
textarea { font-family: monospace; }
textarea.wide { width: 100%; box-sizing: border-box; }
.columns { display: grid; grid-template-columns: repeat(auto-fit, minmax(20rem, 1fr)); gap: 0 2rem; }
.queued { color: #888; }
.closed { color: #2a8a4a; }
.rejected, .failed { color: #d2452f; }
</style>
