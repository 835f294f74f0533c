// brooms --listen HOST:PORT [--data DIR]
//
// The Unbroken Brooms, a game for a plain line-by-line client. README.md says how to play.
import cli
import net
import system
import tasks
import server/listener
import server/saved_state
import ./admission
import ./arrivals { Arrivals, Gate }
import ./budget
import ./memories { Memories }
import ./paddock { Paddock, Present }
import ./player { Player }
import ./rides { Ride, Turn }
import ./scores { Scores }
import ./state { database, State }
import ./talk
import ./trust { Bond }
import ./turnstile { Turnstile }

// Nothing else may ask what a broom expects, seal a buck or open one, so the claims on these
// functions cover every buck.
claim never uses Memories.predict except [Player.begin_turn]
claim never uses Ride.commit except [Player.begin_turn]
claim never uses Turn.play except [Player.lean]
claim never uses Memories.habits_of except [Memories.exchange, Player.study]

// A tick is only counted when a rider leans, and each way to save has its claims in state.stet.
claim never uses saved_state.Database.change except [
  player.save_tick,
  player.save_dismount,
  Player.swap,
]

claim never uses Memories.record except [State.record]
claim never uses Bond.credit except [State.record]
claim never uses Scores.raise except [State.record]
claim never uses State.record except [State.advance]
claim never uses State.advance except [Player.lean]

// A broom is only freed by its own rider's connection, as their ride or their visit ends.
claim never uses Paddock.dismount except [Player.step_down]

// A sign is only set or shown for a player's command, and only removed with its holder's Pass.
claim never uses Paddock.set_sign except [Player.run]
claim never uses Paddock.roll except [Player.run]
claim never uses Paddock.leave except [talk.leave]

// The limit on arrivals is only asked at the gate, so it can't end a visit that has begun.
claim never uses Gate except [admission.admit]
claim never uses Paddock.enter except [admission.admit]
claim never uses admission.admit except [talk.ask_name]

data Options is cli.Cli {
  listen: net.Address,  // where players connect
  data: cli.File?,      // the folder that holds the brooms' memories (data by default)
}

fn run_listener(address: net.Address) {
  has_listened = listener.serve(
    address.host,
    address.port,
    talk.options,
    port => Console.line("listening on {address.line_with_port(port)}"),
    connection => talk.handle_connection(edit connection),
    talk.send_goodbye,
  )
  if not has_listened { tasks.quit(1) }
}

fn main() {
  system.private_file_modes()
  options = cli.read<Options>("brooms")
  folder: Path = options.data?.path() else "data"
  with saved_state.Store = database.open_in(folder, saved_state.Options {}),
      Present = paddock.new(),
      Turnstile = turnstile.new(),
      Gate = Arrivals(budget.limit()) {
    database.upkeep().run(() => run_listener(options.listen))
  }
}
