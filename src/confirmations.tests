import format
import json { Json }
import keys
import random
import tasks
import server/scenarios { move_clock }
import ./main { Firm, confirmation, is_refused_for, test_keys, with_firm, with_two_days }

with scenarios, Keys, keys.KeyChecks = test_keys()

test "a file can be loaded again, and an amended confirmation replaces the earlier one" {
  with_firm(firm => {
    (first, second) = (confirmation("c1", "A"), confirmation("c2", "B"))
    expect firm.load([first, second]).body == `{"added":2,"replaced":0,"unchanged":0,"stale":[]}`

    again = [first, confirmation("c2", "B", cost: "999"), confirmation("c1", "A", broker: "OTHER")]
    expect firm.load(again).body == `{"added":1,"replaced":1,"unchanged":1,"stale":[]}`
    expect firm.lines("/confirmations?order_id=1&trade_date=2027-03-01", "broker reference cost")
      == ["BRK c1 1000.00", "BRK c2 1000.00", "BRK c2 999.00", "OTHER c1 1000.00"]
    expect firm.operations.get("/confirmations").is_time_near("items.1.voided_at", 0s)
  })
}

test "a file with a bad or a repeated confirmation isn't loaded at all" {
  with_firm(firm => {
    good = confirmation("c1", "A")
    expect firm.load([good, confirmation("c1", "B")]).text_at("code") == "repeated_reference"
    bad = confirmation("c2", "B", cost: "1000.001")
    expect is_refused_for(firm.load([good, bad]), "confirmations[1].cost")
    expect firm.lines("/confirmations", "id") == [] and firm.load([]).int_at("added") == 0
  })
}

test "a voided confirmation's reference can be used again" {
  with_firm(firm => {
    _ = firm.load([confirmation("c1", "A")])
    expect firm.void(1).status() == 204 and firm.void(2).status() == 404
    expect firm.load([confirmation("c1", "B")]).int_at("added") == 1
  })
}

test "a file that two people load at once is loaded once" {
  with_firm(firm => {
    file = [confirmation("c1", "A"), confirmation("c2", "B")]
    added = simulate(only: [], () => tasks.map_index(2, _ => firm.load(file).int_at("added")))
    expect added.sorted() == [0, 2]
  })
}

fn at_1050(reference: Str, fund: Str) -> Text { confirmation(reference, fund, cost: "1050.00") }

fn is_unconfirmed(firm: Firm, fund: Str) -> Bool {
  firm.lines("/reports/unconfirmed?trade_date=2027-03-01", "fund").has(fund)
}

test "an old file doesn't undo an amendment, and the rest of it loads" {
  with_two_days(firm => {
    first = confirmation("c1", "A")
    loaded = firm.load([first])
    expect firm.load([at_1050("c1", "A")]).int_at("replaced") == 1
    expect firm.disagreements() == ["c1 [cost]"]

    again = firm.load([first, confirmation("c3", "B")])
    expect firm.disagreements() == ["c1 [cost]"] and not is_unconfirmed(firm, "B")
    expect loaded.body == `{"added":1,"replaced":0,"unchanged":0,"stale":[]}`
    expect again.body == `{"added":1,"replaced":0,"unchanged":0,"stale":[1]}`
  })
}

test "an old file doesn't undo a void" {
  with_two_days(firm => {
    first = confirmation("c1", "A")
    _ = (firm.load([first]), firm.void(1))
    again = firm.load([first])
    expect is_unconfirmed(firm, "A")
    expect again.body == `{"added":0,"replaced":0,"unchanged":0,"stale":[1]}`

    expect firm.load([at_1050("c1", "A")]).int_at("added") == 1
    expect firm.disagreements() == ["c1 [cost]"]
  })
}

test "a stale confirmation is known by its values, and listed in the file's order" {
  with_firm(firm => {
    (first, second) = (confirmation("c1", "A"), confirmation("c2", "B"))
    _ = (firm.load([first, second]), firm.load([at_1050("c1", "A"), at_1050("c2", "B")]))
    respelled = confirmation("c1", "A", price: "10.0", cost: "1000")
    expect firm.load([second, respelled]).json_at("stale") == "[2,1]"
  })
}

test "a missing net is worked out from the confirmation's own side and figures" {
  with_firm(firm => {
    _ = firm.load([
      confirmation("c1", "A"),
      confirmation("c2", "A", commission: "1000", fee: "0.25"),
      confirmation("c3", "A", side: "sell", commission: "1000", fee: "0.25"),
      confirmation("c4", "A", fee: "1", net: "-7"),
    ])
    expect firm.lines("/confirmations", "commission fee net")
      == ["0.00 0.00 1000.00", "1000.00 0.25 2000.25", "1000.00 0.25 -0.25", "0.00 1.00 -7.00"]
  })
}

test "charges count when versions are compared, and leaving one out is giving its value" {
  with_two_days(firm => {
    first = confirmation("c1", "A")
    _ = firm.load([first])
    in_full = confirmation("c1", "A", commission: "0", fee: "0", net: "1000")
    expect firm.load([in_full]).int_at("unchanged") == 1
    expect firm.load([confirmation("c1", "A", commission: "5")]).int_at("replaced") == 1
    expect firm.load([first]).json_at("stale") == "[1]"

    for amended in [
      confirmation("c1", "A", fee: "5"),
      confirmation("c1", "A", net: "1005"),
      confirmation("c1", "A", commission: "5", net: "1000"),
    ] {
      expect firm.load([amended]).int_at("replaced") == 1
    }

    with_its_net = confirmation("c1", "A", commission: "5", net: "1005")
    expect firm.load([with_its_net]).json_at("stale") == "[2]"
  })
}

test "a bad charge or net is refused by its name" {
  with_firm(firm => {
    for (field, bad) in [
      ("commission", confirmation("c2", "B", commission: "-0.01")),
      ("commission", confirmation("c2", "B", commission: "0.001")),
      ("fee", confirmation("c2", "B", fee: "-1")),
      ("fee", confirmation("c2", "B", fee: "1e30")),
      ("net", confirmation("c2", "B", net: "1000.001")),
      ("net", confirmation("c2", "B", commission: "92233720368547758.07")),
      ("net", confirmation("c2", "B", commission: "50000000000000000", fee: "50000000000000000")),
    ] {
      reply = firm.load([confirmation("c1", "A"), bad])
      expect is_refused_for(reply, "confirmations[1].{field}")
    }

    expect firm.lines("/confirmations", "id") == []
  })
}

test "the largest charges and nets are stored and reported" {
  with_two_days(firm => {
    most = "92233720368547758.07"
    sale = confirmation("c1", "A", side: "sell", commission: most, fee: most)
    expect is_refused_for(firm.load([sale]), "confirmations[0].net")
    _ = firm.load([confirmation("c1", "A", cost: "1", commission: most, fee: most, net: "-{most}")])
    expect firm.lines("/reports/disagreements", "commission fee net") == ["{most} {most} -{most}"]
  })
}

test "a reference can't be used for another trade until its confirmation is voided" {
  with_two_days(firm => {
    first = at_1050("c2", "B")
    file = [
      confirmation("c4", "A", trade_date: "2027-03-02"),
      confirmation("c2", "B", trade_date: "2027-03-02"),
    ]
    _ = firm.load([first])
    refusal = firm.load(file)
    expect firm.disagreements() == ["c2 [cost]"] and firm.lines("/confirmations", "id") == ["1"]
    expect refusal.status() == 409 and refusal.text_at("code") == "reference_in_use"
    expect refusal.text_at("error")
      == `The reference "c2" is in use by confirmation 1, which is for another order, day or fund.`

    _ = firm.void(1)
    expect firm.load(file).int_at("added") == 2
    not_restored = firm.restore(1)
    expect not_restored.status() == 409 and not_restored.text_at("code") == "reference_in_use"
    expect not_restored.contains(`"c2" is in use by confirmation 3,`)
    expect firm.load([first]).json_at("stale") == "[1]"
  })
}

test "the refusal gives a reference just as it was sent" {
  with_firm(firm => {
    _ = firm.load([confirmation(`é {id} \"`, "A")])
    expect firm.load([confirmation(`é {id} \"`, "B")])
      .text_at("error")
      .starts_with(`The reference "é {id} "" is in use by confirmation 1,`)
  })
}

test "of two trades that are given one reference at once, only one has it" {
  with_firm(firm => {
    files = [[confirmation("c1", "A")], [confirmation("c1", "B")]]
    replies = simulate(only: [], () => tasks.map_index(2, i => firm.load(files[i])))
    refusals = replies.filter(reply => reply.status() != 200)
    expect refusals.map(reply => reply.text_at("code")) == ["reference_in_use"]
    expect firm.lines("/confirmations", "reference") == ["c1"]
  })
}

fn all_versions(firm: Firm) -> Text { firm.operations.get("/confirmations").body }

test "operations staff can put a replaced or a voided version back in force" {
  with_two_days(firm => {
    first = confirmation("c1", "A")
    _ = (firm.load([first]), firm.load([at_1050("c1", "A")]))
    expect firm.trader.post("/confirmations/1/restore", "").status() == 403
    expect firm.restore(3).status() == 404 and firm.disagreements() == ["c1 [cost]"]

    expect firm.restore(1).status() == 204
    expect firm.disagreements() == [] and not is_unconfirmed(firm, "A")
    restored = all_versions(firm)
    expect firm.restore(1).status() == 204 and all_versions(firm) == restored
    expect firm.load([first]).int_at("unchanged") == 1
    expect firm.load([at_1050("c1", "A")]).json_at("stale") == "[2]"

    _ = firm.void(1)
    expect firm.restore(2).status() == 204 and firm.disagreements() == ["c1 [cost]"]
  })
}

test "a refused file names its first reference in use, and a void that's undone leaves no trace" {
  with_firm(firm => {
    _ = firm.load([confirmation("d1", "A"), confirmation("d2", "B")])
    first_loaded = all_versions(firm)
    refusal = firm.load([confirmation("d2", "C"), confirmation("d1", "C")])
    expect refusal.status() == 409 and refusal.text_at("code") == "reference_in_use"
    expect refusal.contains(`"d2" is in use by confirmation 2,`)

    expect firm.void(1).status() == 204
    move_clock(1h)
    expect firm.restore(1).status() == 204
    expect all_versions(firm) == first_loaded and not first_loaded.contains("voided_at")
  })
}

test "two restores and a load that race leave one version in force" {
  with_two_days(firm => {
    _ = firm.load([confirmation("c1", "A", cost: "1")])
    _ = (firm.load([at_1050("c1", "A")]), firm.void(2))
    statuses = simulate(only: [], () => tasks.map_index(3, i => match i {
      0 => firm.load([confirmation("c1", "A", cost: "2")]).status()
      else => firm.restore(i).status()
    }))

    expect statuses == [200, 204, 204] and firm.disagreements() == ["c1 [cost]"]
  })
}

// ## What must never happen, over drawn files that keep using the same few references

fn mostly<T>(edit rng: random.Rng, take usual: T, take other: T) -> T {
  if rng.below(9) == 0 { other } else { usual }
}

// Each field is now and then another value, so that versions may differ in any one of them.
fn draw_file(edit rng: random.Rng) -> List<Text> {
  var file = List<Text>()
  for reference in ["c1", "c2", "c3"] {
    if rng.below(2) == 0 { continue }
    file.push(
      confirmation(
        reference,
        fund: mostly(edit rng, "A", "B"),
        broker: mostly(edit rng, "BRK", "RIVAL"),
        order_id: mostly(edit rng, 1, 2),
        trade_date: mostly(edit rng, "2027-03-01", "2027-03-02"),
        symbol: mostly(edit rng, "ACME", "ACNE"),
        side: mostly(edit rng, "buy", "sell"),
        shares: mostly(edit rng, 100, 101),
        price: mostly(edit rng, "10.00", "10.000001"),
        cost: mostly(edit rng, "1000.00", "1050"),
        commission: mostly<Str?>(edit rng, none, "1"),
        fee: mostly<Str?>(edit rng, none, "1"),
        net: mostly<Str?>(edit rng, none, "1001"),
      )
    )
  }

  file
}

// Returns the id of a stored version, or one that's just past them.
fn draw_id(firm: Firm, edit rng: random.Rng) -> Int {
  1 + rng.below(firm.operations.get("/confirmations").int_at("items.size") + 1)
}

test "a file that has loaded once changes nothing again, whatever has happened since" (seed: u64) {
  set_time_limit(5m)
  with_firm(firm => {
    var rng = random.new(seed), loaded = List<List<Text>>()
    for _ in 0..60 {
      match rng.below(5) {
        0 | 1 => _ = firm.void(draw_id(firm, edit rng))
        2 => _ = firm.restore(draw_id(firm, edit rng))
        else => {
          file = draw_file(edit rng)
          if firm.load(file).status() == 200 { loaded.push(file) }
        }
      }

      before = all_versions(firm)
      expect firm.load(rng.choice(loaded) else continue).status() == 200
      expect all_versions(firm) == before
    }
  })
}

data Trade is Json { broker: Text, reference: Text, order_id: Int, trade_date: Text, fund: Text }
data Version is Json { trade: format.Flat<Trade>, voided_at: Moment? }
data Versions is Json { items: List<Version> }

fn confirmed_trades(firm: Firm) -> Set<Trade> {
  versions = json.decode<Versions>(all_versions(firm)).items
  Set.of(versions.filter(version => version.voided_at is none).map(version => version.trade.value))
}

test "only a void leaves a trade without the confirmation that it had" (seed: u64) {
  set_time_limit(5m)
  with_firm(firm => {
    var rng = random.new(seed)
    for _ in 0..60 {
      if rng.below(2) == 0 { _ = firm.void(draw_id(firm, edit rng)) }
      before = confirmed_trades(firm)
      expect firm.load(draw_file(edit rng)).status() is 200 | 409
      loaded = confirmed_trades(firm)
      expect firm.restore(draw_id(firm, edit rng)).status() is 204 | 404 | 409
      expect loaded.has_all(before) and confirmed_trades(firm).has_all(loaded)
    }
  })
}
