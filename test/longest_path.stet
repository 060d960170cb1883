// Bounds the work of every period, whatever its input, by reading the driver's machine code.
//
// Timing it can only try some inputs. But code with no loop and no call can't run more instructions
// than there are on its longest path.

import exec
import io

// A period's six calls and an overcurrent may take 800 instructions. That's a sixth of a period
// at 20 kHz, on a processor that runs 100 million a second.
table Call       | limit: Int {
  amplitude_for  | 50
  read_currents  | 270
  set_voltage    | 440
  was_cut        | 10
  samples_zero   | 10
  zero_code      | 10
  on_overcurrent | 10
  start          | 50
  stop           | 50
  clear_fault    | 50
}

// The target is none unless it's written out. One that the linker has yet to fill in doesn't count.
type Instruction { address: Int, name: Text, target: Int? }

// The number is the address of the instruction at fault.
type Unbounded = loops(Int) | leaves(Int) | repeats(Int) | missing

// Reads a line of objdump's, such as " 107:  je 11b <start+0x1b>".
fn parse_instruction(line: Str) -> Instruction? {
  words = line.words().list()
  address = try (try (try words.first()).strip_suffix(":")).parse_digits(16)
  target = if line.contains("R_X86_64_") { none } else { words.get(2)?.parse_digits(16) }
  Instruction { address, name: try words.get(1), target }
}

// Returns the positions of the instructions that may run after this one.
fn successors(code: [Instruction], at: Int) -> List<Int> fails Unbounded {
  Instruction { address, name, target } = code[at]
  if name == "ret" { return [] }
  if name.starts_with("rep") or name.starts_with("loop") { fail :repeats(address) }

  // The last two are prefixes, which may hide a jump or a call.
  if name is "call" | "syscall" | "ud2" | "notrack" | "bnd" { fail :leaves(address) }

  var next = List<Int>()
  if name.starts_with("j") {
    next.push(code.find_where(other => other.address == target) else fail :leaves(address))
  }

  if name != "jmp" {
    if at + 1 == code.size { fail :leaves(address) }
    next.push(at + 1)
  }

  next
}

type Visit = unseen | on_this_path | longest(Int)

fn longest_from(code: [Instruction], at: Int, edit visits: List<Visit>) -> Int fails Unbounded {
  match visits[at] {
    :longest(count) => return count
    :on_this_path => fail :loops(code[at].address)
    :unseen => visits[at] = :on_this_path
  }

  var rest = 0

  // allow(may-not-terminate): each call marks one more instruction, and goes no further from a mark.
  for next in successors(code, at) { rest = max(rest, longest_from(code, next, edit visits)) }
  visits[at] = :longest(rest + 1)
  rest + 1
}

// Returns the most instructions that one call of the listed function can run.
fn longest_path(listing: Str) -> Int fails Unbounded {
  code = listing.lines().filter_map(line => parse_instruction(line))
  if code.is_empty() { fail :missing }
  var visits = List.filled(code.size, Visit.unseen)
  longest_from(code, 0, edit visits)
}

fn disassemble(call: Call) -> Text {
  name = exec.any_argument("firmware_stet_x_Firmware_{call.name}")
  exec.output("objdump -w -r --no-show-raw-insn --disassemble={name} tmp/firmware/libfirmware.a")
}

fn main() -> u8 {
  if exec.which("objdump") is none or exec.output("uname -sm").trim() != "Linux x86_64" {
    skip_file = Env.get("SKIP_FILE") else return 1
    io.save("{skip_file}", "it needs objdump, on x86-64 Linux")
    return 0
  }

  _ = exec.output("stet build --lib c --freestanding test/firmware/firmware.stet -o tmp/firmware")
  var is_in_budget = true
  for call in Call.all {
    listing = disassemble(call)
    count = longest_path(listing) catch problem {
      Console.print("{call.name} has no bound ({problem}):\n{listing}")
      return 1
    }

    Console.print("{call.name}: at most {count} instructions, of the {call.limit} that it may have")
    is_in_budget = is_in_budget and count <= call.limit
  }

  if is_in_budget { 0 } else { 1 }
}
