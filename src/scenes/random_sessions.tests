// Random joiners' sessions, in which every reply is compared with the model of the server.
import concurrency_check
import random { Rng }
import tasks
import server/scenarios { close, power_loss, start, write_bytes }
import ../random_joiner {
  cabin_names, flaw_near_promised_cut, leaves_per_log, next_command, random_leaf, random_wall,
}
import ../server_model { choice_of, Command, logs, Model }
import ../walls { Wall }
import ./helpers { send, send_all, with_server }

with scenarios

const joiners: List<Text> = ["ann", "bo", "cy"]

// Sends a command, and returns its reply, which the model has to allow.
fn check_reply(edit model: Model, joiner: Str, command: Command) -> Text {
  reply = send(joiner, command.line())
  is_allowed = model.allows(joiner, command, reply)
  expect (command.line(), reply, is_allowed) == (command.line(), reply, true)
  reply
}

fn check_stock(edit model: Model) {
  for log in logs { _ = check_reply(edit model, "reader", :list_leaves(log)) }

  for cabin in cabin_names { _ = check_reply(edit model, "reader", :show_cabin(cabin)) }

  _ = check_reply(edit model, "reader", :list_cabins)
  close("reader")
}

fn hang_up(edit model: Model, joiner: Str) {
  _ = write_bytes(joiner, "", 1ms)  // in case it hasn't connected yet
  close(joiner)
  _ = model.drafts.swap_remove(joiner)
}

fn random_stock(edit rng: Rng) -> Model {
  var model = Model {}
  for log in logs {
    send_all("yard", ["LOG {log} teak"])
    for number in 1..=leaves_per_log {
      _ = check_reply(edit model, "yard", :add_leaf(random_leaf(edit rng, log, number)))
    }
  }

  model
}

// ## Taking turns

// Has the joiners take turns at random, with dropped connections and power failures between them.
// Returns each command's name with how it ended, as in "COMMIT OK" or "COMMIT promised".
fn play_sessions(edit rng: Rng, edit model: Model, steps: Int) -> Set<Text> {
  var outcomes = Set<Text>()
  for _ in 0..steps {
    joiner = joiners[rng.below(joiners.size)]
    if rng.chance(0.01) {
      hang_up(edit model, joiner)
    } else if rng.chance(0.005) {
      power_loss()
      start([])
      for other in joiners { hang_up(edit model, other) }

      check_stock(edit model)
    }

    command = next_command(edit rng, model, joiner)
    is_amended = model.drafts.get(joiner) is some(draft)
      and draft.original is some(original)
      and original != draft.walls
    words = check_reply(edit model, joiner, command).words().map(word => "{word}")
    name: Text = command.line().cut(' ').0
    outcomes.add("{name} {if words[0] == "OK" { words[0] } else { words[1] }}")
    if words.has("spoiled") { outcomes.add("{name} spoiled") }
    if is_amended and words[0] == "OK" { outcomes.add("{name} amended") }
    _ = check_reply(edit model, joiner, :show_draft)
    if command is :commit | :use_spares(_, _) | :mark_wall_cut(_, _, _) | :release(_) | :retire(_)
        or words.has("spoiled") {
      check_stock(edit model)
    }
  }

  check_stock(edit model)
  outcomes
}

test "three joiners' sessions agree with the model" (seed: u64) {
  with_server(() => {
    var rng = random.new(seed), model = random_stock(edit rng)
    _ = play_sessions(edit rng, edit model, 150)
  })
}

test "a long day of sessions agrees with the model, and meets each way that a command can end" {
  set_time_limit(120s)
  with_server(() => {
    var rng = random.new(1), model = random_stock(edit rng)
    outcomes = play_sessions(edit rng, edit model, 6_000)
    for (command, endings) in [
      ("LEAF", "OK exists outside"),
      ("FLAW", "OK spoiled missing outside"),
      ("REMOVE", "OK missing promised"),
      ("BEGIN", "OK exists session"),
      ("AMEND", "OK missing session"),
      ("WALL", "OK in_use"),
      ("DROP", "OK in_use"),
      ("CHOOSE", "OK missing sequence chosen promised outside flawed in_use session"),
      ("ROLLBACK", "OK missing session"),
      ("COMMIT", "OK amended incomplete exists missing promised flawed stale in_use session"),
      ("SPARE", "OK missing sequence"),
      ("CUT", "OK missing stale"),
      ("RELEASE", "OK missing in_use"),
      ("RETIRE", "OK missing incomplete"),
      ("CABINS", "spoiled"),
      ("CABIN", "spoiled"),
    ] {
      for ending in endings.words() { expect outcomes.has("{command} {ending}") }
    }
  })
}

// ## Wearing out a wall's spares

// Commits a random wall that has spares, if some run would do, and then mends it as flaws come.
// Returns SPARE's replies. The sessions above seldom spoil a wall that has a spare.
fn wear_out_spares(edit rng: Rng, edit model: Model) -> List<Text> {
  wall = Wall { ..random_wall(edit rng), spares: rng.between(1, 3) }
  for command in [Command.begin("aft"), :describe(wall)] {
    _ = check_reply(edit model, "ann", command)
  }

  runs = model.runs_for(model.drafts.get("ann") else panic("it was just begun"), 0)
  (run, numbers) = rng.choice(runs) else return []
  for command in [Command.choose(wall.name, choice_of(run, numbers)), :commit] {
    expect check_reply(edit model, "ann", command) == "OK"
  }

  List.filled_by(5, _ => {
    for _ in 0..rng.between(1, 2) {
      flaw = flaw_near_promised_cut(edit rng, model) else panic("the cabin has leaves")
      _ = check_reply(edit model, "yard", flaw)
    }

    if rng.chance(0.05) {
      _ = check_reply(edit model, "bo", :mark_wall_cut("aft", wall.name, none))
    }

    reply = check_reply(edit model, "ann", :use_spares("aft", wall.name))
    check_stock(edit model)
    reply
  })
}

test "using a random wall's spares agrees with the model, and meets each way that SPARE can end" {
  set_time_limit(120s)
  var rng = random.new(1), replies = List<Text>()
  for _ in 0..400 {
    with_server(() => {
      var model = random_stock(edit rng)
      replies.append(wear_out_spares(edit rng, edit model))
    })
  }

  has_used_last_spare =
    replies.any(reply => reply.starts_with("OK") and not reply.contains("spare"))
  expect has_used_last_spare
  for ending in ["too few spares", "is cut", "may skip only", "ERR outside", "ERR flawed"] {
    expect (ending, replies.any(reply => reply.contains(ending))) == (ending, true)
  }
}

// ## Acting at once

// The commands that a joiner would send next if nobody else were there.
fn script_for(edit rng: Rng, model: Model, joiner: Text) -> List<(Text, Command)> {
  var alone = copy model
  List.filled_by(10, _ => {
    command = next_command(edit rng, alone, joiner)
    alone.apply(joiner, command)
    (joiner, command)
  })
}

test "joiners who act at once get replies that some order of their commands explains" (seed: u64) {
  with_server(() => {
    var rng = random.new(seed), model = random_stock(edit rng)
    _ = play_sessions(edit rng, edit model, 20)
    scripts = joiners.map(joiner => script_for(edit rng, model, joiner))
    var calls = simulate(only: [], () => tasks.map(scripts, script => script.map(timed_call)))

    // The same order has to explain what they leave behind.
    calls.push(logs.map(log => timed_call(("reader", :list_leaves(log)))))
    calls.push(cabin_names.map(cabin => timed_call(("reader", :show_cabin(cabin)))))
    calls.push([timed_call(("reader", :list_cabins))])
    violation = concurrency_check.find_violation(
      model,
      concurrency_check.merge(calls),
      (edit state, call) => {
        (joiner, command) = call.request
        state.allows(joiner, command, call.result else panic("no caller gives up"))
      },
    )

    expect violation is none
  })
}

fn timed_call(step: (Text, Command)) -> concurrency_check.Call<(Text, Command), Text> {
  concurrency_check.call(
    step,
    concurrency_check.Timing {},
    ((joiner, command)) => send(joiner, command.line()),
  )
}
