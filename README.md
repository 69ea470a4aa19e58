# variants

Multiplies one simulation folder into a tree of permitted variants, on Linux. Large read-only inputs
are shared by hard links, and everything else is copied. When the options change, run it again: it
adds, renames or retires folders, and results stay wherever the effective inputs are the same.
It can also run the simulator wherever that's still needed.

    stet build                                 # writes tmp/main
    tmp/main example/race.plan tmp/runs        # builds six variants
    tmp/main --run --jobs 4 example/race.plan tmp/runs
    sed 's/=heavy/=full/' example/race.plan > example/next.plan
    tmp/main --dry-run example/next.plan tmp/runs

The last command says what it would do, and without `--dry-run` it does it:

    keep     tires=slick/fuel=light/weather=dry (finished)
    rename   tires=slick/fuel=heavy/weather=dry -> tires=slick/fuel=full/weather=dry (finished)
    …

It exits with 1 if it refuses the plan or the tree, and then no variant has been added, moved or
removed. It exits with 2 for a wrong command line, 3 if a file can't be read or written, and 4 if the
simulator failed anywhere. After a failure or a crash, run it again before you clear out retired/, since
renamed folders pass through it.

## The plan
[example/race.plan](example/race.plan) is a whole one. Lines that begin with `#` are comments.

| Line | Meaning |
|-|-|
| `base FOLDER` | The folder to multiply. This and each SOURCE start from the plan's own folder. |
| `link PATTERN` | Share these inputs, read-only. A pattern is a path in the base, or a glob such as `**/*.mesh`. A folder covers all that's in it, and each choice in `{a,b}` what it would on a line of its own. |
| `writes PATTERN` | The simulator changes these inputs. They're copied even if `link` covers them. Don't list the files that it creates: a line that matches nothing in the base is refused. |
| `run COMMAND` | What `--run` runs, with /bin/sh. `{{GROUP}}` stands for the name of the variant's option in that group. A plan has at most one, and its base then can't have variant.log at its top. |
| `option GROUP=NAME` | One choice. A variant has one from each group, and its path names them in order. |
| `replace FILE = SOURCE` | The option above puts SOURCE in place of one of the base's files. |
| `set FILE: [SECTION] KEY = VALUE` | The option above changes a `key = value` line, after any `replace`. The section is optional. |
| `forbid tires=slick,soft weather=rain` | Leave out every variant that matches all of the terms. |

A symbolic link in the base becomes a separate copy of what it leads to. A file's *own name* is its
path in the base with no symbolic link in it. A `set`, `replace` or `writes` by that name applies to
every name that leads to the file by symbolic links, and can conflict with a change to any of them. One
by a link's name applies to that name alone. Hard links are separate files.

## The tree
| It prints | When |
|-|-|
| `keep`, `rename` | A folder's inputs are exactly those that a variant needs. |
| `restore` | The same, for a folder in retired/. |
| `add` | No folder has them. |
| `retire` | No variant needs a folder that has results, or one of its inputs was changed, or it's unfinished and you gave `--run`. It moves to retired/N/, which is yours to delete. |
| `remove` | No variant needs a folder that's still just as it was built. |

Where several variants have identical inputs, as repeat runs do, folders with results are placed first,
whether they're finished, running or your own, then unfinished ones, and then unused ones. Of each kind,
those already at their path stay. The rest are paired by how many GROUP=NAME parts their paths have in
common, in any order, with the most first.

- **If you start a simulator yourself, use `flock FOLDER`.** A run is refused if a folder that has to
  move, or to have a link replaced by a copy, is locked that way. Without the lock, it only notices a
  simulator of yours that has a file open for writing on a local disk.
- **Keep your own copies of variants outside the tree,** or in a folder with no `=` in its name.
  Otherwise they're taken for variants.
- **Keep files' times if you copy a tree,** as `cp -a`, `rsync -aH` and `tar` do. An input with a new
  time counts as changed. Leave the `.variant` file in each folder, which lists its inputs.
- Every run reads all the inputs again. With a 2 GB linked file and 20 small ones, 10,000 variants
  took 19 s to build and 7 s to check, in 15 MB of memory. `--run` adds about 3 ms a variant.

### Running the simulator
`--run` updates the tree, and then runs the command in each variant's unused folder, starting them in the
plan's order. `--jobs N` allows N at once, and the default is 1. The command gets no input, and its
output and errors go to variant.log in its folder. Each of those folders gets a line, in the plan's order:

| It prints | When |
|-|-|
| `done` | The command exited with 0, none of its work had to be killed, and it changed no input but what `writes` covers. Its results are on disk. |
| `failed` | Otherwise, and the line says why: `(exit 7)`, `(signal 9)`, `(work was left running)` or `(race.ini was changed)`. The others still run. |
| `skip` | When its turn came, the folder was locked, gone, used or had other inputs. That's no failure. |
| `start` | With `--dry-run`, in place of all three. Nothing starts. |

Later lines call a started folder `(finished)`, `(running)` or `(unfinished)`. With `--run`, an unfinished
one is retired, and its variant gets another. Results that you made yourself say `(has results)`, and are
never run over. If a new `run` line changes a started folder's command, and no other variant takes it, it's
retired with `(command was changed)`, and restored if the line changes back. With no `run` line, commands
aren't compared.

- **To have any variant run again,** delete its folder or move it out of the tree, and use `--run`. Try
  `--dry-run --run` first. If that would `restore` older results for it, take those out of retired/ too.
- **Other updates don't wait for the simulators.** A running folder is kept, and an update that would
  have to move it is refused.
- **Don't `flock` the folder in the command.** It's already locked, so that would wait forever.
- **If the program is interrupted or killed,** its simulators stop, with all that they started, and their
  folders are unfinished.
- **What a command leaves running gets 3 seconds to end,** and only then is its folder judged. Anything
  still running is killed, and the folder is unfinished. So `wait` for background work, and stop any server.
- **`make` sees what the options changed.** In a new variant, each file whose contents an option changes,
  linked or not, is at least a second newer than every unchanged file that `writes` covers. No other order
  of times is promised. The base's times aren't inputs, and existing folders keep theirs, even unused ones.

### Option names in the command
    run ./simulate --laps {{laps}} --seed {{seed}}
    option laps=10
    option laps=50
    option seed=7

Here laps=50/seed=7 runs `./simulate --laps 50 --seed 7`. A name is put in as it's spelled, before the
shell reads the command, even inside quotes or a longer word. A group may be used any number of times, or
not at all. Single braces, as in `${HOME}`, are left alone, and so is a `{{` with no `}}` after it.

There are two limits. A plan that breaks either is refused, with or without `--run` or `--dry-run`.
- The text between `{{` and the next `}}` has to be exactly the name of one of the plan's groups.
- In a group that the command uses, options' names may have only ASCII letters, digits, `.`, `_`, `+` and `-`.

The command with its names put in is an input of the folder that it's started in. So if you change seed=7
to seed=8, those results are retired and not renamed, and they come back with seed=7.

Results that you made yourself have no recorded command. They only go to a variant if their folder's path,
live or retired, has that variant's GROUP=NAME for every group that the command uses. Otherwise they're
retired with `(has results)`, even if you only renamed such a group. The rest of the command doesn't matter
to them.

### Private files and folders
In a new variant, each folder gets the permissions of its folder in the base, with the owner's read,
write and enter added. The variant's own folder takes the base folder's. Each file gets the group and the
POSIX access ACL of the file that it came from, and a linked one stays read-only. If you can't give a file
or a folder its group, the group and others get only what both had, or with an ACL, nothing.

None of these are inputs, so existing variants keep theirs, and their results. To close one of those,
`chmod` the variant's own folder.

If a symbolic link or a `replace` brings a file out of a private folder of the base, only its owner can
read that copy. If the base has a private folder and the plan links any file, .variants/store is closed
to everyone else, and from then on only the store's owner can update that tree.

## What's proved
The numbers are those of the rules in NOTES.md. A folder's *record* is its `.variant` file, which lists its
inputs and any command that was started there. A file *passes the checks* if its kind, time, executable bit
and contents are as the record says.

The proofs start from the plan and the files as the program has read them, and end at the file operations
that it asks for. Where a rule says that something gets done, that's for a run that succeeds. They don't
rule out a panic, and say nothing of what your command does. Several rules rest on these jobs, which are
only tested:
- Reading the plan and the base folder, and finding the tree's folders.
- Hashing and copying files, the cache of their hashes, and saving and reading a record.
- The checks themselves, and noticing new files or a running simulator.
- That each file operation, and each command, starts from the right folder.

1. **Written files aren't shared.** A new variant never links a file that `writes` covers. In a folder
   that's kept, renamed or restored, each such file that its record lists as linked is replaced. Every
   `writes` line of an accepted plan covers something in the base, and a plain path covers itself and all
   below it, even as a choice in braces. Expanding the braces, what a glob covers, and noticing hard links
   that you make yourself, are only tested.
2. **Conflicts come first.** Nothing is written if two changes of any permitted combination clash:
   two `set`s, two `replace`s, or a `set` and another option's `replace` that changes that value from the
   base's. A clash is only reported if there is one. In an accepted plan, no `set`'s value is dropped for
   another's. Finding and changing a value in a settings file, and the wording of the report, are only
   tested.
3. **Results stay only with the same inputs.**
   - A variant's inputs are every folder of the base, and the path, contents and executable bit of every
     file, after its options. A new folder's record lists exactly those.
   - A variant only gets a folder whose record lists the same inputs, unless SHA-256 collides. Each of
     those files has to pass the checks, apart from its own copies of what `writes` covers.
   - If the plan has a `run` line, a folder that `--run` started only goes to a variant with the same
     command. For results that you made yourself, see rule 12.
   - No folder goes to two variants, and each is moved to its variant's path. The order of the moves is
     only tested.
4. **Results follow their inputs, and aren't deleted.**
   - Results that the program finds unaltered are only left over if every variant that could have them
     has other results, which may be your own. That it finds them unaltered whenever they are is only
     tested. An unfinished folder doesn't count as results here, and with `--run` no variant gets one.
   - The program deletes only empty folders, files in .variants/store, and .variants/scratch. A folder
     only goes into .variants if it has just been found unused: nothing was started in it, nothing is new
     in it, and every file passes the checks.
   - In an existing folder, an update replaces only the record and the files that it lists as linked,
     and first checks that the folder is idle and locks it. Before and after a command, the program
     replaces only the record.
   - That no result arrives between a check and the change is only tested.
5. **One folder for each permitted combination.** The variants are exactly the permitted
   combinations, each with a path of its own that spells out its options. Each is given a folder, and
   every other variant's folder that was found is moved to retired/, if it isn't there already.
6. **Your own files are left alone.** That isn't proved. See below.
7. **Changes follow links.** A `set` or `replace` applies to the name that it gives, and to no other unless
   that's a file's own name. Then it also applies to every link that leads to the file, and rules 2 and 3
   hold for those too. A `writes` that covers a file's own name covers those links as well. Finding where
   each link leads is only tested.
8. **Names only choose among folders with identical inputs.** That follows from rule 3. Which of those
   folders a variant gets is only tested, against a plain ranking of all pairs.
9. **A folder is only finished if its command succeeded.** The program only records it as finished if the
   shell exited with 0, and after that the inputs passed the checks as in rule 3 and the whole folder was
   synced to disk. It doesn't if it killed the command, or unless Stet's runtime reports that nothing left
   running had to be killed. It's only `done` once that record is on disk, and a later update only finds
   it finished if its record says so. The 3 seconds, and that report, are only tested.
10. **A command starts once, in a fresh folder.** It only starts with `--run`. Before it does, the folder's
    record lists the variant's inputs, the folder is found unused as in rule 4, and the start is recorded
    on disk. That the locks keep two runs apart is only tested.
11. **A command gets its own variant's names.** The shell is given the `run` line, with each `{{GROUP}}`
    replaced by that variant's name in that group, and no other change. A line with no `{{` is given as
    it is. Refusing an unknown group or an unsuitable name is only tested.
12. **Your own results keep their names.** A folder in which the program finds them only goes to a variant
    if its path has that variant's GROUP=NAME for every group that the command uses. Listing those groups,
    that the results do go to such a variant, and noticing ones that arrive during an update, are only tested.
13. **A restricted file stays restricted.** That isn't proved. See below.

It's also proved that a dry run only reads and locks.

## What's checked as it runs
- The limits in package.stet deny any write outside TREE (rule 6), except by the command.
- Each file is hashed again as it's copied, and the run fails if it has changed since it was read.

## What's only tested
- That a sound plan is accepted, and that linked files really are shared and read-only.
- Whole runs are compared with a plain model of the spec.
- No result is lost at a kill, a power failure or a disk error, and two runs at once take turns.
  These are simulated, and the scripts in test/ also kill the real program.
- A simulator under `flock` keeps its result at whatever moment its folder is being removed or a
  link is being replaced, and an input that's edited at any moment of a build never passes for the
  old one.
- Every unused folder gets its turn, in order and within `--jobs`, with the right line and exit code.
- Rules 9 and 10 hold through a simulated kill, power failure or disk error, and with several runs at
  once. test/simulators.sh checks that real commands, and all that they started, are stopped.
- Folders get their permissions, and someone whom the base's folders shut out can't read the file
  anywhere in a new tree, even during a run.
- Files get their groups and ACLs, and nobody whom a file shuts out can read a new copy (rule 13). The tests
  work that out from the permissions, and don't try it as another user.
- A changed file is newer than the unchanged ones that `writes` covers.
- A run and its dry run both refuse if a file or a link is where they need a folder, such as retired.
- Your own files are left alone (rule 6), the tree can't overlap its inputs, and a folder that's in
  use isn't moved.

## Limits
### Who can read it
- **Closing a folder above the variants doesn't last.** After `chmod 700 TREE/car=proto`, an update that
  moves every variant in it makes it again, open and with no warning. Variants that move out of it, as to
  retired/, leave its protection too. Close TREE itself, or each variant's own folder, and the base for new ones.
- Variants share a linked file's permissions. So `chmod -R` on one reaches the others, and if it closes the
  file, later ones too. Change only the variant's own folder.
- A variant's `.variant` file stays readable. It lists the command that was started, and the name and SHA-256 of every
  input, even one in a private folder.
- A private folder outside the base doesn't count, so a file that a link or a `replace` takes from one
  keeps its own permissions, and a base inside one gives open variants. Close the file or the base itself.

### The command
- The command has your full rights. Nothing confines it to its folder, so only `--run` a plan that you
  trust. What it starts as another user, or hands to a service or another machine, can't be stopped.
- Each running command takes six open files, out of `ulimit -Hn`. Beyond that, a folder's line is `failed`.
  Run again with fewer `--jobs`.
- A command that removes `.variant` fails, and later updates are refused with `… is in the way`. Move that
  folder out of the tree.
- The shell's process id lasts until its leftovers have ended. So one that waits for it to go, such as
  `tail --pid=$$`, is killed, and the folder fails. Have the command stop that helper itself.
- `--run` starts the command in an unused folder even if a simulator of yours has a file open there. Start
  yours under `flock FOLDER`.

### Inputs and results
- A folder's name isn't an input, so results can be renamed under a wrapper that takes its seed from `$PWD`.
  Pass it `{{seed}}`. Keep the `run` line while you change options, since without it neither commands nor
  names are compared.
- Results that hold their own full path, as after `ln -s "$PWD/out" latest`, may lead into another variant
  after a rename. Use relative paths.
- A symbolic link in the base becomes a copy, so it doesn't show what the simulator writes to its file.
  Have the command make that link.
- Sharing by symbolic links between variants isn't noticed. Don't let a tool merge duplicates that way.
- `touch` on a linked file retires every variant that shares it. Put the file under `writes` if the
  simulator touches it.
- Any new file in a variant, or change to a `writes` file, is a result, whoever made it. So delete a
  stray such as .DS_Store, or `--run` passes its folder over. An input that you add by hand, or swap and put
  back with its old time, isn't noticed.
- A setting is a `key = value` line. To change a file in another format, `replace` it. An array's row such
  as `[1000, 200],` is taken for a section, so a `set` of a later key is refused. Put the array on one line.
- `writes` may not name a file that the simulator creates, and nothing can check that it lists all that
  the simulator changes. A linked file that you leave out is only protected by being read-only. A run
  notices hard links that you make to a `writes` file, but not those to a file that the simulator created.
- The simulator is an input only if it's in the base, so a new version elsewhere retires nothing. A
  running one isn't looked for beyond `flock` and open files, so with neither, its folder can be moved
  or removed.
- A folder that's taken for a variant or a leftover is the program's. So a copy such as a=1.bak is
  retired, reused or removed, and an empty folder with `=` in its name is removed.

### Time and memory
- A group whose `forbid` lines rule out most combinations should come first. If it's last, even a plan of 45
  variants can run out of memory.
- Options with hundreds of `set` lines make a large update take minutes. Use `replace` for them.
- So do thousands of hard links to `writes` files, as from `cp -al state checkpoint`. Use `cp -a`.
- A linked file is read again whenever a command makes a hard link to it. Use `ln -s` for a large one.
