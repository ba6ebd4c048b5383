// Runs the built broker in 64 MB, to see that the memory of offers that have ended can be used
// again.
import net
import random
import tasks
import ./cells { cell_size, for_cell, join_tool, lasting_offer }
import ./clients { Client, join, largest_payload, with_broker }

const fresh_samples = 9400  // A fresh broker holds at least this many of the largest.

// Disconnects the tools all at once, and returns when they have left all their topics.
fn crash(port: net.Port, edit tools: List<Client>) {
  count = tools.size
  tools.clear()
  _ = tasks.sleep(3s)
  for cell in 0..count { _ = join_tool(port, cell) }
}

fn check_samples_after_crashes(port: net.Port) {
  var tools = List.filled_by(46, i => join_tool(port, i))
  for cell, edit tool in tools {
    accepted = tool.count_accepted(for_cell(lasting_offer, cell))

    // They all fit in a release. A quick build's rows are larger.
    if accepted < cell_size and cell < 44 { panic("tool-{cell} was refused") }
  }

  crash(port, edit tools)
  var cam = join(port, "cam")
  cam.run("offer video history=1000")
  cam.run("publish video {largest_payload}", times: 1000)
}

fn samples_that_fit(port: net.Port) -> Int {
  var daq = join(port, "daq")
  daq.fill_memory().samples
}

// Tools use most of the memory for topics, and then give them up in some way. A keeper's few offers
// are scattered among them. Afterwards the broker holds two thirds of what a fresh one does.
fn check_any_past_use(port: net.Port, seed: Int) {
  var rng = random.new(seed), keeper = join(port, "keeper")
  var tools = List.filled_by(36 + rng.below(6), i => join_tool(port, i))
  command = [lasting_offer, "offer *", "request *", "offer * grace=1s"][seed % 4]
  spacing = [64, 128, 1024][rng.below(3)]
  for i, edit tool in tools {
    for first in 0..cell_size by spacing {
      tool.run_quietly(for_cell(command, i, first, spacing))
      keeper.run("offer kept-{i}/{first} deadline=600s")
    }
  }

  if command == "offer *" {
    for i, edit tool in tools { tool.run_quietly(for_cell("withdraw *", i)) }
  } else {
    crash(port, edit tools)
  }

  kept = samples_that_fit(port)
  if kept < fresh_samples * 2 / 3 { panic("after `{command}`, only {kept} samples fit") }
  keeper.run("withdraw kept-0/0")
}

fn main() {
  with_broker("64M", port => if samples_that_fit(port) < fresh_samples {
    panic("a fresh broker holds less")
  })

  for seed in 0..4 { with_broker("64M", port => check_any_past_use(port, seed)) }

  for _ in 0..2 { with_broker("64M", check_samples_after_crashes) }
}
