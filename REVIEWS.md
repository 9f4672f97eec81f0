# Reviews

## 2027-01-07, at 6a3c839
No fold gave a wrong answer. Two kinds of id stop an importer's release.

### Bugs
**1. A program can't be released if its id is a variant with one case that holds a value.** Make a project with `stet new DIR tool empty`, add the package as README.md says, and put this in src/main.stet:

```stet
import scope/outline { Row, Viewport }

type Node = | file(Text)
type Id = Node

fn main() {
  rows: List<Row<Id>> = [Row { id: :file("a"), depth: 0 }]
  var viewport = Viewport<Id>.new(bonus: 5)
  Console.print("{viewport.fold(rows, budget: 3).size}")
}
```

- **Right answer:** it's proved and released, and prints 1. Rule 10 in NOTES.md promises a release "whatever my type of id".
- **What it did:** with an empty cache, `stet prove` and `stet prove --thorough` exit with 3, and `stet release` exits with 1. Each says ``deps/scope.outline/listing.stet:135: not proved: its proof doesn't get past `listing_of`, and Stet can't say why``. Stet adds that this may be a gap of its own.
- `| step(Int)` and `| hit(path: Text, line: Int)` fail in the same way. `file(Text) | folder(Text)` and a record with one field are released.

**2. Nor can one whose id is `Box<()>` or `Frozen<()>`.** Few users would choose these. Use the same program, with `type Id = Box<()>` and `id: Box.of(())`.

- **Right answer:** it's released, by the same rule.
- **What it did:** the same three commands fail, with `deps/scope.outline/outline.stet:557: not proved: no proof was found`, for `Viewport.values_of<Box<()>>`.
- A Box of an empty record is released, and so is `(Int, Box<()>)`.

### For the owner to decide
- **Memory has no limit, and depends on the tree's shape too.** README.md gives 400 MB for 20,000 rows in 19,999 lines, which five shapes met. With depths that rise to 9,999 and fall back a level at a time, it took 3.4 GB. A million rows of that shape in 50 lines took 511 MB, where the others took about 90.
- **An importer's proof doesn't get every claim.** A caller that folds a flat, open tree into 20 lines proved that the lines fit and that the focus is shown. With no proof steps, it couldn't prove that the row after the focus is shown. That claim is written in terms that importers can't name.
- **Repeated ids are accepted, and can replace the whole display.** Take the rows (id, depth, score) of (1, 0, 4), (0, 0, 0), (1, 0, 2) and (0, 1, 1), a budget of 3 and a bonus of 5. The first fold shows the first two rows, and the same frame again shows the last two. README.md warns of this. Of 30,000 random frames with ids drawn from four, none was still changing at its tenth fold.
- **"The last run gets one first" in NOTES.md only holds for a run that ends the tree.** With depths 0, 0, 1, 1, scores -1, 1, -3, 10, the focus on row 3 and a budget of 3, row 0 gets the one summary and row 2 is crowded. No row is lost, so the wording may be all that needs to change.

### What was tried
- The ticket's eight cases, through a released importer. All match.
- 72,000 random folds of up to 14 rows, six to a viewport, against a new model that tries every set of rows. They mixed neighbors, closed rows, crowding, ties, repeated ids, changing trees, the largest and smallest Ints, and bad input. Every line, refusal and `hidden_hits` answer matched, with "the last run" read as above.
- Six shapes of a million rows, open and closed, and as much as a million deep. Each folded into 50 lines in at most 0.25 s, and about as fast with neighbors as without.
- Importers with two types of id at once, under `must only panic explicitly`, and as a generic library that's also built for JavaScript. All were released from an empty cache. README.md's first example took 49 s on one core.
- About 25 types of id that slow/id_kinds.sh doesn't have, which found the two bugs.
