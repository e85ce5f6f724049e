import json
import keys
import tasks
import server/scenarios { TestClient }
import ./shop { admin, hire, with_server }

with scenarios
with Keys, keys.KeyChecks = shop.secrets()

test "an admin adds each paper and ink once, and everyone can list them" {
  with_server(() => {
    path = each("/papers", "/inks")
    ann = hire("ann", "sales")
    expect ann.post(path, `{"name":"Ivory"}`).status() == 403
    expect admin().post(path, `{"name":"Ivory"}`).status() == 201
    expect admin().post(path, `{"name":"Ivory"}`).text_at("code") == "name_taken"
    expect ann.get(path).json_at("items") == `[{"id":1,"name":"Ivory"}]`
  })
}

// Whether the name was added. If it wasn't, it has to have been taken.
fn adds(client: TestClient, path: Str, name: Str) -> Bool {
  reply = client.post(path, json.object().put("name", name).finish())
  if reply.status() == 201 {
    expect reply.text_at("name") == name
    return true
  }

  expect reply.status() == 409 and reply.text_at("code") == "name_taken"
  false
}

fn listed(path: Str) -> List<Text> {
  page = admin().get(path)
  List.filled_by(page.int_at("items.size"), at => page.text_at("items.{at}.name"))
}

test "a name that only differs in case or spacing is taken" {
  with_server(() => {
    (path, other_path) = each(("/papers", "/inks"), ("/inks", "/papers"))
    expect adds(admin(), path, "Silk 350")
    for name in ["silk 350", " Silk 350 ", "SILK350", "Silk\u{a0}350", "\tSilk 3 50\r\n"] {
      expect not adds(admin(), path, name)
    }

    for name in ["Silk 300", "Silk-350", "Écru", "écru"] { expect adds(admin(), path, name) }
    expect adds(admin(), other_path, "silk 350")

    expect adds(admin(), path, "The quick brown fox jumps over the lazy dog")
    expect not adds(admin(), path, "THE QUICK BROWN FOX JUMPS OVER THE LAZY DOG")
  })
}

test "when look-alikes are sent at once, one is added as it was typed" {
  set_time_limit(5m)
  with_server(() => {
    path = each("/inks", "/papers")
    (admins, names) = ([admin(), hire("eve", "admin")], ["Pantone 185 C", "pantone 185c"])
    added = simulate(only: [], () => tasks.map_index(2, i => adds(admins[i], path, names[i])))
    expect added[0] != added[1]
    expect listed(path) == [if added[0] { names[0] } else { names[1] }]
  })
}

test "look-alikes from before an upgrade stay separate and usable" {
  rows: Sql = """
    insert into paper (name) values ('Silk'), ('silk'), ('Kraft');
    insert into ink (name) values ('Red'), ('Red '), ('RED'), ('Gold');
    insert into customer (name, overrun_limit) values ('Acme', 0);
    insert into job (customer_id, title, quantity, paper_id, ink_ids)
      values (1, 'Cards', 100, 1, array[1, 2]), (1, 'Tags', 100, 2, array[1, 2]);
    insert into sheet (paper_id, ink_ids, slots, spoilage_percent) values (2, array[1, 2], 2, 0)
    """
  shop.with_upgrade(20, rows, () => {
    for name in ["SILK", "Silk", "silk", "kraft"] { expect not adds(admin(), "/papers", name) }
    for name in ["red", "RED", "gold"] { expect not adds(admin(), "/inks", name) }
    expect listed("/papers") == ["Silk", "silk", "Kraft"]
    expect listed("/inks") == ["Red", "Red ", "RED", "Gold"]

    (ann, pat) = (hire("ann", "sales"), hire("pat", "planner"))
    refusal = shop.gang(2, [(1, 1), (2, 1)]).save(pat)
    expect refusal.status() == 422 and refusal.text_at("code") == "mismatch"
    expect shop.job_ids(refusal) == [2]

    expect shop.order(ann, 1, 100, paper_id: 2).status() == 201
    expect shop.regang(1, 1, [(2, 1), (3, 1)]).save(pat).status() == 200
  })
}

// The ticket's rule, a character at a time.
fn essence(name: Str) -> List<Char> {
  name.char_list()
    .filter(c => c is not ' ' | '\u{a0}' | '\t' | '\r' | '\n')
    .map(c => c.lower_ascii())
}

// What the rule ignores, and what a looser one might: other letters' case, the Kelvin sign, other
// spaces, SQL's wildcards, and a letter that shares a byte with the no-break space.
const alphabet: Str = "kK \u{a0}\t\r\néÉ\u{212a}\u{c}\u{2003}\u{202f}-_%à"

type Letter = Int where 0 <= it < 17
type Affix = List<Letter> where it.size <= 2
type Spellings = List<(Affix, Affix)> where it.size <= 20

fn spell(affix: Affix) -> Text { affix.map(at => "{alphabet.char_list()[at]}").join("") }

test "a name is taken exactly when one with the same essence is listed" (spellings: Spellings) {
  set_time_limit(120s)
  var names = spellings.map(((start, end)) => "{spell(start)}ab{spell(end)}")

  // Drawn names seldom match each other, so every run goes on to each letter in each place.
  for c in alphabet.chars { names.extend(["{c}ab", "a{c}b", "ab{c}"]) }

  with_server(() => {
    for path in ["/papers", "/inks"] {
      var kept = List<Text>()
      for name in names {
        is_new = kept.all(other => essence(other) != essence(name))
        expect adds(admin(), path, name) == is_new
        if is_new { kept.push(name) }
      }

      expect listed(path) == kept
    }
  })
}
