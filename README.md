# variants

Multiplies one simulation folder into a tree of permitted variants, on Linux. Large read-only inputs
are shared by hard links, and everything else is copied. When the options change, run it again: it
adds, renames or retires folders, and results stay wherever the effective inputs are the same.

    stet build                                 # writes tmp/main
    tmp/main example/race.plan tmp/runs        # builds six variants
    for v in tmp/runs/tires=*/*/*; do flock $v $v/simulate; done
    sed 's/=heavy/=full/' example/race.plan > example/next.plan
    tmp/main --dry-run example/next.plan tmp/runs

The last command says what it would do, and without `--dry-run` it does it:

    keep     tires=slick/fuel=light/weather=dry (has results)
    rename   tires=slick/fuel=heavy/weather=dry -> tires=slick/fuel=full/weather=dry (has results)
    …

It exits with 1 if it refuses the plan or the tree, and then no variant has been added, moved or
removed. It exits with 2 for a wrong command line, and 3 if a file can't be read or written. After a
failure or a crash, run it again before you clear out retired/, since renamed folders pass through it.

## The plan
[example/race.plan](example/race.plan) is a whole one. Lines that begin with `#` are comments.

| Line | Meaning |
|-|-|
| `base FOLDER` | The folder to multiply. This and each SOURCE start from the plan's own folder. |
| `link PATTERN` | Share these inputs, read-only. A pattern is a path in the base, or a glob such as `**/*.mesh`. A folder covers all that's in it. |
| `writes PATTERN` | The simulator changes these inputs. They're copied even if `link` covers them. Don't list the files that it creates: a line that matches nothing in the base is refused. |
| `option GROUP=NAME` | One choice. A variant has one from each group, and its path names them in order. |
| `replace FILE = SOURCE` | The option above puts SOURCE in place of one of the base's files. |
| `set FILE: [SECTION] KEY = VALUE` | The option above changes a `key = value` line, after any `replace`. The section is optional. |
| `forbid tires=slick,soft weather=rain` | Leave out every variant that matches all of the terms. |

A symbolic link in the base becomes a separate copy of what it leads to. A file's *own name* is its
path in the base with no symbolic link in it. A `set`, `replace` or `writes` by that name applies to
every name that leads to the file by symbolic links, and can conflict with a change to any of them. One
by a link's name applies to that name alone. Hard links are separate files.

## The tree
| It prints | When |
|-|-|
| `keep`, `rename` | A folder's inputs are exactly those that a variant needs. |
| `restore` | The same, for a folder in retired/. |
| `add` | No folder has them. |
| `retire` | No variant needs a folder that has results, or one of its inputs was changed by hand. It moves to retired/N/, which is yours to delete. |
| `remove` | No variant needs a folder that's still just as it was built. |

Where several variants have identical inputs, as repeat runs do, folders with results are placed before
unused ones. Of each kind, those already at their path stay. The rest are paired by how many GROUP=NAME
parts their paths have in common, in any order, with the most first.

- **Start the simulator under `flock FOLDER`,** as above. A run is refused if a folder that has to
  move, or to have a link replaced by a copy, is locked that way. Without the lock, it only notices a
  simulator of yours that has a file open for writing on a local disk.
- **Keep your own copies of variants outside the tree,** or in a folder with no `=` in its name.
  Otherwise they're taken for variants.
- **Keep files' times if you copy a tree,** as `cp -a`, `rsync -aH` and `tar` do. An input with a new
  time counts as changed. Leave the `.variant` file in each folder, which lists its inputs.
- Every run reads all the inputs again. With a 2 GB linked file and 20 small ones, 10,000 variants
  took 19 s to build and 7 s to check, in 15 MB of memory.

### Private folders
In a new variant, each folder gets the permissions of its folder in the base, with the owner's read,
write and enter added. The variant's own folder takes the base folder's. They aren't inputs, so existing
variants keep theirs, and their results: to close one of those, use `chmod`.

If a symbolic link or a `replace` brings a file out of a private folder of the base, only its owner can
read that copy. If the base has a private folder and the plan links any file, .variants/store is closed
to everyone else, and from then on only the store's owner can update that tree.

## What's proved
The proofs are about the plan as it was parsed, the base folder as it was listed, and the file
operations that one run asks for, by the paths that it gives them. They don't rule out a panic. What
they say is done holds for a run that succeeds. The numbers are those of the rules in NOTES.md.

1. **Written files aren't shared.** Every `writes` line of an accepted plan covers something in the
   base. It always covers the path that it spells, and all below it. A new variant never links a
   file that's covered. In a folder that's kept, renamed or restored, each such file that its record
   lists as linked is replaced. Matching globs, that the replacement is a true copy, and noticing hard
   links that you make yourself are only tested.
2. **Conflicts come first.** Nothing is written if two changes of any permitted combination clash:
   two `set`s, two `replace`s, or a `set` and a `replace` that changes that value from the base's. A
   clash is only reported if there is one. In an accepted plan, no `set`'s value is dropped for
   another's. Finding and changing a value in a settings file, and the wording of the report, are only
   tested.
3. **Results stay only with the same inputs.**
   - A variant's fingerprint covers every folder of the base, and the path, SHA-256 and executable
     bit of every file, after its options. Two that differ in any of those have different
     fingerprints, unless SHA-256 collides. A new folder's record lists exactly those inputs.
   - A variant is only matched with a folder whose record has its fingerprint, and each of whose
     files passed the checks for changes, apart from its own copies of what `writes` covers. No
     folder is matched twice.
   - Each matched folder is moved to its variant's path, if it isn't there already.
   - The checks themselves (kind, time, executable bit and contents), hashing and writing files, the
     cache of their hashes, reading a record back and the order of the moves are only tested.
4. **Results follow their inputs, and aren't deleted.**
   - Unaltered results are only left over if every variant with their inputs has other results.
   - A run deletes only empty folders, files in .variants/store, and .variants/scratch. A folder is
     only moved into .variants if the latest inspection was of that folder and found it unused: it
     had no new names, and every file passed the checks above.
   - In an existing folder, a run replaces only the record and the files that it lists as linked, and
     only after it has checked that the folder is idle and taken its lock.
   - Noticing new names or a running simulator, and that no result arrives between a check and the
     change, are only tested.
5. **One folder for each permitted combination.** The variants are exactly the permitted
   combinations, each with a path of its own that spells out its options. Each is given a folder, and
   every other live folder that was found is moved to retired/. Finding the folders is only tested.
6. **Your own files are left alone.** That isn't proved. See below.
7. **Changes follow links.** A variant's changes are its options' lines, each for the name that it
   gives and for every link whose own name that is, and for no other name. Rules 2 and 3 are proved of
   all those changes. A `writes` that covers a link's own name covers the link. Finding where each link
   leads is only tested.
8. **Names only choose among folders with identical inputs.** That's the proof about matching in rule 3.
   Which of those folders a variant gets is only tested, against a plain ranking of all pairs.

A dry run only reads and locks.

## What's checked as it runs
- The limits in package.stet deny any write outside TREE (rule 6).
- Each file is hashed again as it's copied, and the run fails if it has changed since it was read.

## What's only tested
- That a sound plan is accepted, and that linked files really are shared and read-only.
- Parsing the plan, reading the base folder's names and modes, and that each operation starts from
  the right folder. Whole runs are compared with a plain model of the spec.
- No result is lost at a kill, a power failure or a disk error, and two runs at once take turns.
  These are simulated, and the scripts in test/ also kill the real program.
- A simulator under `flock` keeps its result at whatever moment its folder is being removed or a
  link is being replaced, and an input that's edited at any moment of a build never passes for the
  old one.
- Folders get their permissions, and someone whom the base's folders shut out can't read the file
  anywhere in a new tree, even during a run.
- A run and its dry run both refuse if a file or a link is where they need a folder, such as retired.
- Your own files are left alone (rule 6), the tree can't overlap its inputs, and a folder that's in
  use isn't moved.

## Limits
- Any new file in a variant, or change to a `writes` file, is a result, whoever made it. An input that
  you add by hand, or swap and put back with its old time, isn't noticed.
- A setting is a `key = value` line. To change a file in another format, `replace` it.
- `writes` may not name a file that the simulator creates, and nothing can check that it lists all that
  the simulator changes. A linked file that you leave out is only protected by being read-only. A run
  notices hard links that you make to a `writes` file, but not those to a file that the simulator created.
- The simulator is an input only if it's in the base, so a new version elsewhere retires nothing. A
  running one isn't looked for beyond `flock` and open files, so with neither, its folder can be moved
  or removed.
- A folder that's taken for a variant or a leftover is the program's. So a copy such as a=1.bak is
  retired, reused or removed, and an empty folder with `=` in its name is removed.
