// Makes mechanical slips in a correct sentence, so that what --fix should give is known beforehand.
// This calls none of the program's code.
import ./model

// What's done to one node's line.
pub data Slip { number: u8, deps_choice: u8, reverses_features: Bool, flips_spacing: Bool }

// A sentence's lines before and after mending, and the names of the mends.
pub data Slipped { before: List<Text>, after: List<Text>, mends: List<Text> = [] }

fn misc(is_joined: Bool) -> Text {
  if is_joined { "Ref=1|SpaceAfter=No" } else { "Ref=1" }
}

fn deps(heads: [Text]) -> Text {
  if heads.is_empty() { "_" } else { heads.map(head => "{head}:obl:1").join("|") }
}

fn is_written(id: Str, ids: [Text]) -> Bool {
  word = id.to_int() else return id.has('-')
  not ids.any(
    other => other.cut('-') is (first, some(last))
      and (first.to_int() else panic("an ID")) <= word <= (last.to_int() else panic("an ID"))
  )
}

// Gives each node a new ID, in no order. A sample has fewer than 100 nodes, so none is repeated.
fn wrong_ids(ids: [Text], slips: [Slip]) -> Map<Text, Text> {
  var wrong = Map<Text, Text>()
  for at, id in ids {
    number = (Int(slips[at % slips.size].number) + 1) * 100 + at
    wrong[id] = if id.has('.') { "{at % 3}.{number}" } else { "{number}" }
  }

  for id in ids {
    if id.cut('-') is (first, some(last)) { wrong[id] = "{wrong[first]}-{wrong[last]}" }
  }

  wrong
}

// `lines` are two comments and then the nodes. The slips are used in turn, as often as needed.
fn slipped(lines: [Text], slips: [Slip], moves_ids: Bool) -> Slipped {
  rows = lines[2..].map(line => line.split('\t').map(value => "{value}"))
  ids = rows.map(row => row[0])
  tokens = ids.filter(id => is_written(id, ids))
  wrong = wrong_ids(ids, slips)
  var result = Slipped { before: lines[..2], after: lines[..2] }
  var has_features = false, has_spacing = false
  for at, row in rows {
    slip = slips[at % slips.size]
    var before = copy row, after = copy row
    if not row[0].has('-') {
      after[5] = "A=1,Xa,XB|A1=X|Ab=X|AC=X"
      before[5] = if slip.reverses_features { "AC=X|Ab=X|A1=X|A=XB,Xa,1" } else { after[5] }
      has_features = has_features or slip.reverses_features

      heads = (["0"] + ids).chunks(Int(slip.deps_choice) % 5 + 1).filter_map(chunk => chunk.get(0))
      after[8] = deps(heads)
      before[8] = if moves_ids {
        deps(heads.reversed().map(head => wrong.get(head) else head))
      } else {
        after[8]
      }
    }

    if moves_ids {
      before[0] = wrong[row[0]]
      before[6] = wrong.get(row[6]) else row[6]
    }

    is_joined = row[9] != "_"
    matters = tokens[..tokens.size - 1].has(row[0])
    before[9] = misc(is_joined != slip.flips_spacing)
    after[9] = if matters { misc(is_joined) } else { before[9] }
    has_spacing = has_spacing or (matters and slip.flips_spacing)

    result.before.push(before.join("\t"))
    result.after.push(after.join("\t"))
  }

  if moves_ids { result.mends.push("IDs") }
  if has_features { result.mends.push("FEATS") }
  if has_spacing { result.mends.push("spacing") }
  result
}

// A generated sentence, and the slips to make in it.
pub data SlipPlan { sentence: model.Plan, first: Slip, rest: List<Slip>, moves_ids: Bool }

pub fn SlipPlan.slipped(self, name: Str) -> Slipped {
  lines = model.sample(name, model.Plan { ..@sentence, damage: none }).lines
  slipped(lines, [@first] + @rest, @moves_ids)
}
