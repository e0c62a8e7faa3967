// Who can reach a voyage, and how many an address may have.
import codec
import random
import sha256
import server/scenarios {
  checkpoint, close, count_files_containing, kill, power_loss, send_sigterm, set_disk_fault, start,
  write_bytes,
}
import ../dialogue { last_line }
import ../protocol { Verb }
import ../samples { inquiry_lines, straight_table }
import ./scene { code_in, enter_inquiry, no_such_code, send, set_out, with_server }

with scenarios

// ## Codes

test "only a voyage's own code reaches it" {
  with_server(() => {
    _ = set_out("ann", straight_table)
    code = set_out("bo", straight_table)
    expect last_line(send("bo-2", "RESUME {code}\nLEVEL bovenrijn 6")) == "OK WAIT at zandhaven"
    expect last_line(send("bo", "ADVICE")) == "OK WAIT at zandhaven"
    expect last_line(send("ann", "ADVICE")) == "OK GO to molenkade"

    guess = write_bytes("stranger", "RESUME {"0".repeat(32)}\nHELP\n", 1s)
    expect guess.bytes().ends_with("or it has ended\n") and guess.is_closed()
  })
}

fn hash_of(code: Str) -> Text { codec.hex(sha256.sha256(code)) }

test "a code that's nearly right is refused just as any other is" {
  with_server(() => {
    code = set_out("ann", straight_table)
    expect code.size == 32

    var guesses: List<Text> = [code[1..], code[..31], "{code}0", "0{code}", hash_of(code)]
    for i in 0..32 {
      guesses.push("{code[..i]}{if code[i] == '0' { "1" } else { "0" }}{code[i + 1..]}")
    }

    for i, guess in guesses {
      expect send("stranger-{i}", "RESUME {guess}\nSHOW\nFINISH") == no_such_code
    }

    expect last_line(send("later", "RESUME {code.upper_ascii()}")) == "OK GO to molenkade"
  })
}

test "a code is given once, and is never saved or logged" {
  with_server(() => {
    since = checkpoint()
    code = set_out("ann", straight_table)
    expect not send("mate", "RESUME {code}\nSHOW\nADVICE\nBALLAST 20\nRESUME").contains(code)

    set_disk_fault(:full)
    expect send("ann", "BALLAST 30").starts_with("ERR down: ")
    set_disk_fault(:ok)

    expect count_files_containing(hash_of(code)) > 0 and count_files_containing(code) == 0
    expect since.was_logged("can't save") and not since.was_logged(code)
  })
}

// Sends every command with no voyage, and again with one of the connection's own. Returns all the
// replies, without that voyage's code.
fn try_everything(connection: Str) -> Text {
  asking: List<Text> = ["HELP", "VOYAGES", "SHOW", "ADVICE", "RANGE", "PLAN river 500 0"]
  reporting: List<Text> = ["LEVEL molenwaal 2", "UNLOAD graanwerf 9", "AT molenkade", "CARGO 400"]
  commands = asking + reporting + ["BALLAST 5", "DRAUGHT 1.5", "DIVERT canal", "SHOW", "FINISH"]
  setting_out = inquiry_lines(straight_table) + ["CONFIRM river 500 0"]
  lines = commands + setting_out + commands + ["RESUME {"0".repeat(32)}"]
  expect Verb.all.all(verb => {
    verb is :quit or lines.any(line => line.cut(' ').0 == verb.name.upper_ascii())
  })

  replies = send(connection, lines.join("\n"))
  expect replies.ends_with(no_such_code)
  replies.replace(code_in(replies) else panic("the load wasn't confirmed"), "")
}

test "a stranger is told the same whether or not another voyage is open, and can't change it" {
  with_server(() => {
    alone = try_everything("first")
    _ = set_out("ann", straight_table)
    _ = send("ann", "UNLOAD graanwerf 123\nLEVEL molenwaal 2.987\nBALLAST 45")
    before = send("ann", "SHOW\nADVICE")

    expect try_everything("second") == alone
    expect send("ann", "SHOW\nADVICE") == before
  })
}

// ## Several callers against a model

type Caller = ann | bo | cy

type Action =
  | confirm(Caller)
  | resume(Caller, choice: u8)
  | ballast(Caller, tonnes: u8)
  | finish(Caller)
  | hang_up(Caller)
  | crash

type Actions = List<Action> where it.size <= 14

// A voyage that has ended has no ballast.
data ModelVoyage { code: Text, cargo: Int, ballast: Int? }

fn ModelVoyage.shown(self) -> Text {
  ballast = @ballast else return no_such_code
  "OK at zandhaven with {@cargo} t of cargo and {ballast} t of ballast"
}

fn hang_up(connection: Str, edit held: Map<Text, Int>) {
  close(connection)
  held.swap_remove(connection)
}

fn expect_to_see(connection: Str, voyages: [ModelVoyage], edit held: Map<Text, Int>) {
  if held.get(connection) is some(voyage) {
    expect last_line(send(connection, "SHOW")) == voyages[voyage].shown()
    if voyages[voyage].ballast is not none { return }
    hang_up(connection, edit held)
  }

  expect send(connection, "SHOW").starts_with("OK next: TABLE")
}

test "each connection sees and changes just the voyage whose code it has" (actions: Actions) {
  with_server(() => {
    var voyages = List<ModelVoyage>(), held = Map<Text, Int>()
    for action in [Action.confirm(:ann), :confirm(:bo)] + actions {
      match action {
        :confirm(caller) => if held.has(caller.name) {
          expect send(caller.name, "CONFIRM river 700 0").starts_with("ERR mode: ")
        } else {
          enter_inquiry(caller.name, straight_table)
          cargo = 500 + voyages.size
          code = code_in(send(caller.name, "CONFIRM river {cargo} 0")) else panic("not confirmed")
          held[caller.name] = voyages.size
          voyages.push(ModelVoyage { code, cargo, ballast: 0 })
        }
        :resume(caller, choice) => {
          voyage = Int(choice) % voyages.size
          answer = send(caller.name, "RESUME {voyages[voyage].code}")
          if voyages[voyage].ballast is none {
            expect answer == no_such_code
            hang_up(caller.name, edit held)
          } else {
            held[caller.name] = voyage
          }
        }
        :ballast(caller, tonnes) => {
          _ = send(caller.name, "BALLAST {tonnes}")
          if held.get(caller.name) is some(voyage) and tonnes <= 200 {
            voyages[voyage].ballast = Int(tonnes)
          }
        }
        :finish(caller) => {
          _ = send(caller.name, "FINISH")
          if held.swap_remove(caller.name) is some(voyage) { voyages[voyage].ballast = none }
        }
        :hang_up(caller) => hang_up(caller.name, edit held)
        :crash => {
          power_loss()
          start([])
          for caller in Caller.all { hang_up(caller.name, edit held) }
        }
      }

      for caller in Caller.all { expect_to_see(caller.name, voyages, edit held) }
    }

    for i, voyage in voyages {
      expect last_line(send("later-{i}", "RESUME {voyage.code}\nSHOW")) == voyage.shown()
    }
  })
}

// ## An address's quota

// Sends the lines on a connection of their own. All of a scene's clients have the same address.
fn call_with(lines: [Text]) -> Text {
  answer = send("caller", lines.join("\n"))
  close("caller")
  answer
}

fn try_to_set_out() -> Text {
  call_with(inquiry_lines(straight_table) + ["CONFIRM river 700 0"])
}

// A scene can't show that an address is known again by a new process, so test/run.py does.
test "an address can have just 500 voyages open, however the server is stopped and started" {
  with_server(() => {
    var codes = List<Text>(), rng = random.new(8)
    for _ in 0..500 {
      codes.push(code_in(try_to_set_out()) else panic("there's room for 500"))
    }

    for round in 0..12 {
      for _ in 0..rng.below(3) {
        code = codes.swap_remove(rng.below(codes.size))
        expect last_line(call_with(["RESUME {code}", "FINISH"])).starts_with("OK next: TABLE")
      }

      match round % 3 {
        0 => send_sigterm()
        1 => kill()
        else => power_loss()
      }

      start([])
      while codes.size < 500 {
        codes.push(code_in(try_to_set_out()) else panic("there's room"))
      }

      expect last_line(try_to_set_out())
        == "ERR full: too many voyages are open, and FINISH ends one"
    }
  })
}
