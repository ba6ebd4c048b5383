// Runs the built broker in 64 MB, to see that the memory of offers that have ended can be used
// again.
import net
import tasks
import ./clients { Client, join, with_broker }

fn offer_cells(edit tool: Client, cell: Int, first: Int, count: Int, terms: Str) {
  tool.send(List.filled_by(count, i => "offer cell-{cell}/{first + i} {terms}").join("\n"))
  for _ in 0..count { tool.expect_line("ok") }
}

// Returns once the tools have left all their topics.
fn crash(port: net.Port, edit tools: List<Client>) {
  count = tools.size
  tools.clear()
  _ = tasks.sleep(3s)
  for i in 0..count { _ = join(port, "tool-{i}") }
}

fn check_samples_after_crashes(port: net.Port) {
  var tools = List.filled_by(46, i => join(port, "tool-{i}"))
  for i, edit tool in tools { offer_cells(edit tool, i, 0, 1024, "grace=3600s") }

  crash(port, edit tools)
  var cam = join(port, "cam")
  cam.run("offer video history=1000")
  cam.run("publish video {"x".repeat(4096)}", times: 1000)
}

fn main() {
  for _ in 0..2 { with_broker("64M", check_samples_after_crashes) }
}
