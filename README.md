# variants

Multiplies one simulation folder into a tree of permitted variants, on Linux. Large read-only inputs
are shared by hard links, and everything else is copied. When the options change, run it again: it
adds, renames or retires folders, and results stay wherever the effective inputs are the same.

    stet build                                 # writes tmp/main
    tmp/main example/race.plan tmp/runs        # builds six variants
    for v in tmp/runs/tires=*/*/*; do flock $v $v/simulate; done
    sed 's/=heavy/=full/' example/race.plan > example/next.plan
    tmp/main --dry-run example/next.plan tmp/runs

The last command says what it would do, and without `--dry-run` it does it:

    keep     tires=slick/fuel=light/weather=dry (has results)
    rename   tires=slick/fuel=heavy/weather=dry -> tires=slick/fuel=full/weather=dry (has results)
    …

It exits with 1 if it refuses the plan or the tree, and then no variant has been added, moved or
removed. It exits with 2 for a wrong command line, and 3 if a file can't be read or written. After a
failure or a crash, just run it again.

## The plan
[example/race.plan](example/race.plan) is a whole one. Lines that begin with `#` are comments.

| Line | Meaning |
|-|-|
| `base FOLDER` | The folder to multiply. This and each SOURCE start from the plan's own folder. |
| `link PATTERN` | Share these inputs, read-only. A pattern is a path in the base, or a glob such as `**/*.mesh`. A folder covers all that's in it. |
| `writes PATTERN` | The simulator changes these inputs. They're copied even if `link` covers them. Don't list the files that it creates: a line that matches nothing in the base is refused. |
| `option GROUP=NAME` | One choice. A variant has one from each group, and its path names them in order. |
| `replace FILE = SOURCE` | The option above puts SOURCE in place of one of the base's files. |
| `set FILE: [SECTION] KEY = VALUE` | The option above changes a `key = value` line, after any `replace`. The section is optional. |
| `forbid tires=slick,soft weather=rain` | Leave out every variant that matches all of the terms. |

## The tree
| It prints | When |
|-|-|
| `keep`, `rename` | A folder's inputs are exactly those that a variant needs. |
| `restore` | The same, for a folder in retired/. |
| `add` | No folder has them. |
| `retire` | No variant needs a folder that has results, or one of its inputs was changed by hand. It moves to retired/N/, which is yours to delete. |
| `remove` | No variant needs a folder that's still just as it was built. |

- **Start the simulator under `flock FOLDER`,** as above. A run is refused if a folder that has to
  move is locked or has a file open for writing. It can't notice a simulator that does neither.
- **Keep files' times if you copy a tree,** as `cp -a`, `rsync -aH` and `tar` do. An input with a new
  time counts as changed. Leave the `.variant` file in each folder, which lists its inputs.
- Every run reads all the inputs again. With a 2 GB linked file and 20 small ones, 10,000 variants
  took 19 s to build and 7 s to check, in 15 MB of memory.

## What's proved
- No combination that's listed for building matches a `forbid` line.
- Building a variant never links a file that `writes` covers. Matching the patterns is only tested.
- Nothing is written until the check for conflicts has passed, and a dry run only reads and locks.
  That check's comparison finds a disagreement exactly when two of the values that it's given for
  one setting differ. Gathering those values, and reporting what it finds, are only tested.
- A variant is only matched with a folder that was found unaltered, and whose inputs have the same
  SHA-256 fingerprint as its own. No folder is matched with two variants. Working out fingerprints,
  noticing altered inputs and making the moves are only tested.

## What's only tested
- Every permitted combination gets a folder, and as many results are kept as can be. Both are
  compared with plain models.
- No result is lost at a kill, a power failure or a disk error, and two runs at once take turns.
  These are simulated, and the scripts in test/ also kill the real program.
- A file that stops being linked is unshared, your own files are left alone, and a folder that's in
  use isn't moved.
