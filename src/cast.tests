import ./sheets { Invalid }
import ./test_helpers/headers

fn cast_of(rows: Str) -> Cast { Cast.read(headers.cast + rows) }

test "an actor may have several roles, and a character an actor for each language" {
  cast = cast_of("Owl,en,Ann Lee\nFox,en,ANN LEE\nOwl,es,Inés")
  expect cast.actors() == ["Ann Lee", "Inés"]
  expect cast.actor_for(Role("fox", "EN")) == "Ann Lee"
  expect cast.actor_for(Role("Owl", "es")) == "Inés"
  expect cast.actor_for(Role("Fox", "es")) is none
}

test "an ambiguous cast is refused" {
  expect cast_of("Owl,en,Ann Lee\nowl,en,Bo\nFox,en,Ann-Lee\nHen,en,?") fails Invalid {
    problems: [
      "row 3: Ann Lee already voices owl in en",
      `row 4: the actors "Ann Lee" and "Ann-Lee" would share a file name`,
      "row 5: the actor's name has no letter or digit",
    ],
  }
}

expect slug("../Inés O'Neil 2") == "inés-o-neil-2"
expect slug("रीमा") != slug("रोमा")
