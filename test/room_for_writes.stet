// However stewards add constraints, and however large their debts are, counting those changes none
// of an agency's replies. This knows neither the server's estimate nor the store's thresholds.
import codec
import io
import tasks
import web
import ./built { body_of, call, fields_of, write_and_retry }

// Whether a steward waits for each constraint's count, only for its reply, or for neither.
type Pace = counted | answered | at_once

table Shape | registers: Int | records: Int | id_bytes: Size | name_bytes: Size {
  short     | 1              | 10_000       | 16             | 2
  long_ids  | 1              | 6_000        | 128            | 2
  longest   | 2              | 2_000        | 128            | 64
  one_batch | 4              | 200          | 128            | 64
}

// The ids are random, because the store saves room on keys that begin alike.
fn fill_register(name: Str, shape: Shape) {
  agency = built.set_up_register(name, `{"name":"text","code":"text"}`, client: name)
  _ = tasks.map_index(shape.records, max_tasks: 64, _ => {
    id = codec.hex(Random.bytes(shape.id_bytes / 2))
    _ = call(agency, "PUT", "/types/{name}/records/{id}", `{"fields":{"name":"Mari"}}`)
  })
}

// Asks for as many constraints as each register may have, and waits for their counts.
fn constrain(registers: [Text], shape: Shape, pace: Pace) {
  _ = tasks.map_index(
    100 * registers.size,
    max_tasks: if pace == :at_once { 32 } else { 1 },
    at => {
      register = registers[at % registers.size]
      status = built.require_code(register, at.zero_pad(shape.name_bytes)).status
      if status is not (201 | 409) { panic("a steward got neither a constraint nor a refusal") }
      if pace == :counted and status == 201 { _ = built.debt_counts(register) }
    },
  )

  counts = registers.flat_map(register => built.debt_counts(register))
  if counts.is_empty() { panic("every constraint was refused") }
  if counts.any(count => count != shape.records) { panic("a debt count is wrong") }
}

fn large_record() -> Text { fields_of(20, "x".repeat(1_000)) }

// This register takes a quarter of the memory, so that it takes fewer debts to run out of room.
fn set_up_other_register() -> web.Client {
  agency = built.set_up_register("other", fields_of(20, "text"))
  _ = tasks.map_index(900, max_tasks: 8, id => {
    _ = call(agency, "PUT", "/types/other/records/{id}", body_of(large_record()))
  })

  agency
}

fn main() {
  for shape in Shape.all {
    for pace in Pace.all {
      Log.line("trying {shape}, {pace}")
      server = built.start(memory: "80M")
      agency = set_up_other_register()
      registers = List.filled_by(shape.registers, number => number.zero_pad(shape.name_bytes))
      for register in registers { fill_register(register, shape) }

      constrain(registers, shape, pace)

      // A long reply's retry is the first thing to change as memory fills.
      replies = write_and_retry(agency, "other", "new", large_record())
      if replies.any(reply => reply.status != 201) { panic("debts changed an agency's reply") }

      built.stop(server)
      io.remove_tree("data")
    }
  }
}
