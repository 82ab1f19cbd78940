// The store agrees with the plain model in model.tests, after each step of a run.
import random
import server/scenarios { CommandResult, power_loss, run_command }
import /src/main { output, succeed, with_store }
import /src/model { Model, SearchId, Step, bystander_id }
import /src/samples { Person }
import ./fixtures { ballast }
import ./versions { check_rows_are_known }

fn take_step(edit model: Model, step: Step) {
  match step {
    :save(id, wish) => {
      succeed("save {id.name} '{wish.text()}'")
      model.save(id, wish)
    }
    :remove(id) => {
      expected = if model.searches.swap_remove(id) is none { 1 } else { 0 }
      expect run_command("remove {id.name}").exit_code == expected
    }
    :rename(old_id, new_id) => {
      expected = if model.rename(old_id, new_id) { 0 } else { 1 }
      expect run_command("rename {old_id.name} {new_id.name}").exit_code == expected
    }
    :record(people) => {
      before = model.pairs.size
      for (id, person) in people { model.record(id, person) }
      input = people.map(((id, person)) => person.json(id.name)).join("\n")
      expect output("record", input) == model.log(after: before)
    }
    :find(wish) => { expect output("find '{wish.text()}'") == model.find(wish) }
    :catch_up(ids) => {
      before = model.pairs.size
      are_saved = ids.all(id => model.searches.has(id))
      if are_saved {
        model.catch_up(if ids.is_empty() { SearchId.all } else { ids })
      }

      operands = if ids.is_empty() { "--all" } else { ids.map(id => id.name).join(" ") }
      outcome = run_command("catch-up {operands}")
      expect outcome.exit_code == Int(not are_saved) and outcome.stdout == model.log(after: before)
    }
    :withdraw(first, rest) => {
      ids = [first] + rest
      expected = if model.withdraw(ids) { 0 } else { 1 }
      expect run_command("withdraw {ids.map(id => id.name).join(" ")}").exit_code == expected
    }
    :merge => {
      succeed("merge")
      for _, edit search in model.searches { search.segment = none }
    }
    :power_cut => power_loss()
  }
}

fn check_against(edit model: Model, visitor: Person, ballast_count: Int) {
  status = output("status")
  expect status.starts_with(
    "searches: {model.searches.size + ballast_count}\n"
      + "profiles: {model.seen.size + model.bystanders.size}\n"
      + "matches: {model.pairs.size}\nboard: {model.counted().size}\n"
  )

  model.follow(status.words().filter(word => word.starts_with("segment-")).map(word => "{word}"))
  listed = output("list").lines().filter(line => not line.starts_with("ballast-"))
  expect listed == model.list().lines()

  // The number of candidates shows that the lists have what `list` says that they have.
  matches = model.matches(visitor)
  expect run_command("preview", input: visitor.json("v")) == CommandResult {
    stdout: matches.map(id => "v\t{id.name}\n").join(""),
    stderr: "profiles: 1, candidates: {model.candidate_count(visitor)}, matches: {matches.size}\n",
  }
}

// With ballast, the steps leave several segments and ledgers, and merge only the newer ones.
fn run_with_model(steps: [Step], has_ballast: Bool, visitor: Person) {
  with_store(() => {
    var model = Model {}
    if has_ballast {
      succeed("load -", ballast())
      model.bystanders = [Person { skills: [:go, :sql], pay: :on_band }, visitor]
        + List.filled(30, Person { skills: [], pay: none })
      succeed(
        "record",
        List.filled_by(32, i => model.bystanders[i].json(bystander_id(i))).join("\n"),
      )
    }

    for step in steps {
      take_step(edit model, step)
      check_against(edit model, visitor, ballast_count: if has_ballast { 30 } else { 0 })
    }

    expect output("log") == model.log(after: 0)
    check_rows_are_known()
  })
}

test "the store agrees with a plain model" (steps: List<Step>, has_ballast: Bool, visitor: Person)
    with scenarios {
  set_time_limit(120s)
  run_with_model(steps, has_ballast, visitor)
}

// Generated runs are short, and their searches seldom have a close choice of terms.
test "the store agrees with the model over a long run" with scenarios {
  set_time_limit(120s)
  var rng = random.new(each(0..4))
  steps = List.filled_by(40, _ => model.draw_step(edit rng))
  run_with_model(steps, has_ballast: each(false, true), visitor: samples.draw_person(edit rng))
}

// Few of those runs rename a search that has pairs, and then use its id again.
test "the store agrees with the model while a few ids are passed around" with scenarios {
  set_time_limit(120s)
  var rng = random.new(each(0..8))
  steps = List.filled_by(120, _ => model.draw_renaming_step(edit rng))
  run_with_model(steps, has_ballast: each(false, true), visitor: samples.draw_person(edit rng))
}
