// Tools that use as many topics as they may, for the scripts beside this file. The tool `tool-N`
// has the cell N, whose topics are `cell-N/0` to `cell-N/1023`.
import net
import ./clients { Client, join }

pub const cell_size = 1024
pub const lasting_offer = "offer * grace=3600s"

pub fn join_tool(port: net.Port, cell: Int) -> Client { join(port, "tool-{cell}") }

// A command for each of a run of a cell's topics. It's given with * in the place of the topic.
pub fn for_cell(command: Str, cell: Int, first: Int = 0, count: Int = cell_size) -> List<Text> {
  List.filled_by(count, i => command.replace("*", "cell-{cell}/{first + i}"))
}

// Returns tools that have made lasting offers until one was refused.
pub fn fill_with_offers(port: net.Port) -> List<Client> {
  var tools = List<Client>(), accepted = cell_size
  while accepted == cell_size {
    var tool = join_tool(port, tools.size)
    accepted = tool.count_accepted(for_cell(lasting_offer, tools.size))
    tools.push(tool)
  }

  tools
}
