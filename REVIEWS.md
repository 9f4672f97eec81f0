# Reviews

## 2027-01-07, at 6a3c839
No fold gave a wrong answer. Two kinds of id stop an importer's release.

### Bugs
**1. A program can't be released if its id is a variant with one case that holds a value.** Make a project with `stet new DIR tool empty`, add the package as README.md says, and put this in src/main.stet:

```stet
import scope/outline { Row, Viewport }

type Node = | file(Text)
type Id = Node

fn main() {
  rows: List<Row<Id>> = [Row { id: :file("a"), depth: 0 }]
  var viewport = Viewport<Id>.new(bonus: 5)
  Console.print("{viewport.fold(rows, budget: 3).size}")
}
```

- **Right answer:** it's proved and released, and prints 1. Rule 10 in NOTES.md promises a release "whatever my type of id".
- **What it did:** with an empty cache, `stet prove` and `stet prove --thorough` exit with 3, and `stet release` exits with 1. Each says ``deps/scope.outline/listing.stet:135: not proved: its proof doesn't get past `listing_of`, and Stet can't say why``. Stet adds that this may be a gap of its own.
- `| step(Int)` and `| hit(path: Text, line: Int)` fail in the same way. `file(Text) | folder(Text)` and a record with one field are released.

**2. Nor can one whose id is `Box<()>` or `Frozen<()>`.** Few users would choose these. Use the same program, with `type Id = Box<()>` and `id: Box.of(())`.

- **Right answer:** it's released, by the same rule.
- **What it did:** the same three commands fail, with `deps/scope.outline/outline.stet:557: not proved: no proof was found`, for `Viewport.values_of<Box<()>>`.
- A Box of an empty record is released, and so is `(Int, Box<()>)`.

### For the owner to decide
- **Memory has no limit, and depends on the tree's shape too.** README.md gives 400 MB for 20,000 rows in 19,999 lines, which five shapes met. With depths that rise to 9,999 and fall back a level at a time, it took 3.4 GB. A million rows of that shape in 50 lines took 511 MB, where the others took about 90.
- **An importer's proof doesn't get every claim.** A caller that folds a flat, open tree into 20 lines proved that the lines fit and that the focus is shown. With no proof steps, it couldn't prove that the row after the focus is shown. That claim is written in terms that importers can't name.
- **Repeated ids are accepted, and can replace the whole display.** Take the rows (id, depth, score) of (1, 0, 4), (0, 0, 0), (1, 0, 2) and (0, 1, 1), a budget of 3 and a bonus of 5. The first fold shows the first two rows, and the same frame again shows the last two. README.md warns of this. Of 30,000 random frames with ids drawn from four, none was still changing at its tenth fold.
- **"The last run gets one first" in NOTES.md only holds for a run that ends the tree.** With depths 0, 0, 1, 1, scores -1, 1, -3, 10, the focus on row 3 and a budget of 3, row 0 gets the one summary and row 2 is crowded. No row is lost, so the wording may be all that needs to change.

### What was tried
- The ticket's eight cases, through a released importer. All match.
- 72,000 random folds of up to 14 rows, six to a viewport, against a new model that tries every set of rows. They mixed neighbors, closed rows, crowding, ties, repeated ids, changing trees, the largest and smallest Ints, and bad input. Every line, refusal and `hidden_hits` answer matched, with "the last run" read as above.
- Six shapes of a million rows, open and closed, and as much as a million deep. Each folded into 50 lines in at most 0.25 s, and about as fast with neighbors as without.
- Importers with two types of id at once, under `must only panic explicitly`, and as a generic library that's also built for JavaScript. All were released from an empty cache. README.md's first example took 49 s on one core.
- About 25 types of id that slow/id_kinds.sh doesn't have, which found the two bugs.

## 2027-01-07, a second review, at 0ca64fc
The code is as it was above, so those bugs are still open. This review tried other kinds of importer and other targets. No fold gave a wrong answer, but a web page that imports the package can't be released with most types of id.

### Bugs
**3. A web page can't be released with ids of Text, or any other type that was tried but Int.** This is worse than bugs 1 and 2, since Text is README.md's own choice, and a search sidebar is one of the spec's two uses. Make a project with `stet new DIR web`, add the package as README.md says, delete site/src/app.tests, and put this in site/src/app.stet:

```stet
import scope/outline { Row, Viewport }

fn line_count() -> Int {
  rows: List<Row<Text>> = [Row { id: "a", depth: 0 }]
  var viewport = Viewport<Text>.new(bonus: 5)
  lines = viewport.fold(rows, budget: 3) catch _ { return 0 }
  lines.size
}

view Page() { <p>{line_count()}</p> }
```

- **Right answer:** it's released, by rule 10 in NOTES.md.
- **What it did:** `stet release` exits with 1 and builds nothing. It gives five `unproved` errors in deps/scope.outline/outline.stet, at lines 394, 402, 520, 538 and 580, and says "Its author needs to fix it". The first is ``This index may be out of range, and `must only panic explicitly` covers it``.
- `stet check`, `stet test`, `stet prove --thorough` and `stet build` all pass, so the user only finds out at the release. It fails with an empty cache on an idle machine, and also after `stet prove` and `stet prove deps`.
- Ids of `u32`, `(Int, Int)`, `(Text, Int)`, `List<Int>`, a record and a variant with two cases fail in the same way. So does the page of a `web full-stack no-accounts` project, with Text. With Int, the page above is released.

**4. Adding a library that uses the package with ids of Text fails, and blames the package.** Make a library with `stet new DIR package empty`, and add the package. In its main file, put `pub module`, the import above and `line_count` as a `pub fn`. Its own `stet release` passes. Then run `stet add DIR scope/NAME` on it from a new tool, with an empty cache.

- **Right answer:** `add: passed`, with exit code 0, which is what ids of Int give. The package's guards are all meant to be proved for an importer.
- **What it did:** it exits with 3, gives the same five errors as bug 3, and ends with `NOT PROVED` and `add: NOT READY`. It says that a build may be rejected, and that the library's author has to fix that.
- The library is installed anyway, and the tool was released and printed 1. So this misleads a user, or stops a script, but doesn't prevent a release.

### For the owner to decide
- **A library can't hand a `Line` on to Python or Rust.** An `export fn` that returns `List<outline.Line>` is refused with "Its result has Line, which isn't pub, or is in a private module", though outline.stet has `pub type Line`. The same function builds for JavaScript. The spec only promises a package that programs import, and a library could copy the lines into a type of its own.

### What was tried
- Importers with an empty cache: a full-screen terminal program, an HTTP server, a tool that has the package both directly and through a library, and README.md's first example for JavaScript, Wasm and ARM. All were released.
- Callers that fold in a constant, in tasks, in a shared type and in copied records, that only call `hidden_hits`, or whose ids are UUIDs or times. All were released, and printed the right answers.
- Under `must only panic explicitly`, indexing the rows by a line's index, by the ends of its hidden runs and by `hidden_hits`'s `best`. None needed a check.
- 18,000 random folds of up to 400 rows, six to a viewport, with closed rows and the largest and smallest scores. Without neighbors, every line and `hidden_hits` answer is the same as before the ticket (66d5e9b). With them and without, native code, JavaScript and Wasm give the same answers.
- Times without neighbors, before and after the ticket, for seven cases of up to 200,000 rows. They include ids of 400 bytes, ids that are 2^32 apart, one id for all rows, and a crowded display that's 100,000 deep. None stood out from the noise, and each took under 40 ms. In JavaScript, 5,000 rows fold into 20 lines in 2.5 ms.
- The demo, and the package's own `stet release`, which passes.
- Not tried: a desktop app or a phone model, whose starters aren't in this toolchain, and a page in a browser.
