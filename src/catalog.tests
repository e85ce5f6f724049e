import keys
import server/scenarios
import ./shop { adds_name, admin, hire, listed_names, with_server }

with scenarios
with Keys, keys.KeyChecks = shop.secrets()

test "an admin adds each paper and ink once, and everyone can list them" {
  with_server(() => {
    path = each("/papers", "/inks")
    ann = hire("ann", "sales")
    expect ann.post(path, `{"name":"Ivory"}`).status() == 403
    expect admin().post(path, `{"name":"Ivory"}`).status() == 201
    expect admin().post(path, `{"name":"Ivory"}`).text_at("code") == "name_taken"
    expect ann.get(path).json_at("items") == `[{"id":1,"name":"Ivory"}]`
  })
}

test "a name that only differs in case or spacing is taken" {
  with_server(() => {
    (path, other_path) = each(("/papers", "/inks"), ("/inks", "/papers"))
    expect adds_name(admin(), path, "Silk 350")
    for name in ["silk 350", " Silk 350 ", "SILK350", "Silk\u{a0}350", "\tSilk 3 50\r\n"] {
      expect not adds_name(admin(), path, name)
    }

    for name in ["Silk 300", "Silk-350", "Écru", "écru"] { expect adds_name(admin(), path, name) }
    expect adds_name(admin(), other_path, "silk 350")

    expect adds_name(admin(), path, "The quick brown fox jumps over the lazy dog")
    expect not adds_name(admin(), path, "THE QUICK BROWN FOX JUMPS OVER THE LAZY DOG")
  })
}

// What names are compared by, as README.md words it, worked out a character at a time.
fn essence(name: Str) -> List<Char> {
  name.char_list()
    .filter(c => c is not ' ' | '\u{a0}' | '\t' | '\r' | '\n')
    .map(c => c.lower_ascii())
}

// What the rule ignores, and what a looser one might: other letters' case, the Kelvin sign, other
// spaces, SQL's wildcards, and a letter that shares a byte with the no-break space.
const alphabet: Str = "kK \u{a0}\t\r\néÉ\u{212a}\u{c}\u{2003}\u{202f}-_%à"

type Letter = Int where 0 <= it < 17
type Affix = List<Letter> where it.size <= 2
type Spellings = List<(Affix, Affix)> where it.size <= 20

fn spell(affix: Affix) -> Text { affix.map(at => "{alphabet.char_list()[at]}").join("") }

test "a name is taken exactly when one with the same essence is listed" (spellings: Spellings) {
  set_time_limit(120s)
  var names = spellings.map(((start, end)) => "{spell(start)}ab{spell(end)}")

  // Drawn names seldom match each other, so every run goes on to each letter in each place.
  for c in alphabet.chars { names.extend(["{c}ab", "a{c}b", "ab{c}"]) }

  with_server(() => {
    for path in ["/papers", "/inks"] {
      var kept = List<Text>()
      for name in names {
        is_new = kept.all(other => essence(other) != essence(name))
        expect adds_name(admin(), path, name) == is_new
        if is_new { kept.push(name) }
      }

      expect listed_names(path) == kept
    }
  })
}
