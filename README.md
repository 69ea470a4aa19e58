# variants

This Linux program multiplies one simulation folder into a tree of variants, with a folder for each
permitted combination of your options, and can run the simulator in each. Large read-only inputs are
shared by hard links, and everything else is copied. When you change the options, run it again. It adds,
renames or retires folders, and your results stay wherever the inputs are still the same.

## A first run
You describe the variants in a *plan*. This is all of example/race.plan, whose base folder has a toy
simulator that writes a lap time to result.txt.

    # Paths here start from this file's folder.
    base base
    link track
    writes history.txt
    run ./simulate

    option tires=slick
    option tires=wet
      replace tires.txt = options/wet.txt

    option fuel=light
      set race.ini: [car] fuel_kg = 40
    option fuel=heavy
      set race.ini: [car] fuel_kg = 100

    option weather=dry
    option weather=rain
      set race.ini: [weather] rain_mm = 6

    forbid tires=slick weather=rain

Build the program, and give it a copy of that plan and a folder for the tree. It makes six variants and
runs the simulator in each, four at a time.

    $ stet build
    $ cp -R example tmp/
    $ tmp/main --run --jobs 4 tmp/example/race.plan tmp/runs
    add      tires=slick/fuel=light/weather=dry
    …
    done     tires=wet/fuel=heavy/weather=rain

Now rename an option, and update the tree. No input has changed, so the results move with their folders.

    $ sed -i 's/=heavy/=full/' tmp/example/race.plan
    $ tmp/main tmp/example/race.plan tmp/runs
    keep     tires=slick/fuel=light/weather=dry (finished)
    rename   tires=slick/fuel=heavy/weather=dry -> tires=slick/fuel=full/weather=dry (finished)
    …
    $ cat tmp/runs/tires=wet/fuel=full/weather=rain/result.txt
    92900

With `--dry-run`, the program says what it would do and changes nothing.

It exits with 1 if it refuses the plan or the tree, and then no variant has been added, moved or
removed. It exits with 2 for a wrong command line, 3 if a file can't be read or written, and 4 if the
simulator failed anywhere.

## Writing a plan
| Line | Meaning |
|-|-|
| `base FOLDER` | This is the folder to multiply. It and each SOURCE start from the plan's own folder. |
| `link PATTERN` | These inputs are shared, and are read-only. |
| `writes PATTERN` | The simulator changes these inputs, so they're copied even if `link` covers them. Don't list the files that it creates, since a line that matches nothing in the base is refused. |
| `run COMMAND` | `--run` runs this with /bin/sh. A plan has at most one. |
| `option GROUP=NAME` | This is one choice. A variant has one from each group, and its path names them in order. |
| `replace FILE = SOURCE` | The option above puts SOURCE in place of one of the base's files. |
| `set FILE: [SECTION] KEY = VALUE` | The option above changes a `key = value` line, after any `replace`. The section is optional. |
| `forbid tires=slick,soft weather=rain` | Every variant that matches all of the terms is left out. |
| `# …` | This is a comment. |

A pattern is a path in the base, or a glob such as `**/*.mesh`. A folder covers all that's in it, and
each choice in `{a,b}` covers what it would on a line of its own.

In the command, `{{GROUP}}` stands for the name of the variant's option in that group. So with
`run ./simulate --seed {{seed}}`, the variant seed=7 runs `./simulate --seed 7`. Those names may have only
ASCII letters, digits, `.`, `_`, `+` and `-`. A plan with any other, or with an unknown group, is refused.

A symbolic link in the base becomes a separate copy of what it leads to. If a `set`, `replace` or `writes`
names the file itself, by a path with no link in it, it also applies to every link that leads there. If it
names a link, it applies to that name alone.

## Updating the tree
An update prints a line for each folder.

| It prints | When |
|-|-|
| `keep`, `rename` | A folder's inputs are exactly those that a variant needs. |
| `restore` | Such a folder comes back from retired/. |
| `add` | No folder has a variant's inputs. |
| `retire` | No variant needs a folder that has results, or one of its inputs was changed. It moves to retired/N/, which is yours to delete. |
| `remove` | No variant needs a folder that's *unused*, which means that it's still just as it was built. |

A folder in which `--run` started the command is `(finished)`, `(running)` or `(unfinished)`. If the plan
has a `run` line, that command, with its names put in, is one of the folder's inputs. So if you change
seed=7 to seed=8, those results are retired and not renamed, and they come back with seed=7.

In any other folder, a new file or a change to a `writes` file counts as your own result, and the line says
`(has results)`. Those results have no recorded command. They only go to a variant if their folder's path
has that variant's GROUP=NAME for every group that the command uses, so renaming such a group retires them.

Every update reads all the inputs again. With a 2 GB linked file and 20 small ones, 10,000 variants take
about 20 s to build and 7 s to check, in under 20 MB of memory. `--run` adds about 3 ms a variant.

## Running the simulator
`--run` updates the tree, and then starts the command in each unused folder, in the plan's order. It runs
one at a time, or N at once with `--jobs N`. An unfinished folder is retired first, so its variant runs again.
The command gets no input, and its output and errors go to variant.log in its folder.

| It prints | When |
|-|-|
| `done` | The command exited with 0, none of its work had to be killed, and it changed no input but what `writes` covers. Its results are on disk. |
| `failed` | Anything else happened, such as `(exit 7)` or `(race.ini was changed)`. The others still run. |
| `skip` | When its turn came, the folder was locked, gone or used, or had other inputs. That's no failure. |
| `start` | It's a dry run, which would have started the command here. |

If you interrupt or kill the program, its simulators stop, with all that they started, and their folders
are unfinished. Other updates don't wait for the simulators, but one that would have to move a running
folder is refused.

To have any variant run again, delete its folder or move it out of the tree. If `--dry-run --run` then
shows that older results would be restored for it, take those out of retired/ too.

The command may use `make`. In a new variant, each file that an option changes is at least a second newer
than every unchanged file that `writes` covers. No other order of times is promised.

## Permissions
In a new variant, each folder gets the permissions of its folder in the base, and each file gets the group
and the POSIX access ACL of the file that it came from. If you can't give one of them its group, the group
and others get only what both had, or with an ACL, nothing. Apart from a file's executable bit, permissions
aren't inputs, so existing variants keep theirs, and their results.

If a symbolic link or a `replace` brings a file out of a private folder of the base, only its owner can
read that copy. If the base has a private folder and the plan links any file, the shared copies in
.variants/store are closed to everyone else, and from then on only their owner can update that tree.

## Limits
### Who can read it
- **Closing a folder above the variants doesn't last.** After `chmod 700 TREE/car=proto`, an update that
  moves every variant in it makes it again, open and with no warning. Variants that move out of it, as to
  retired/, leave its protection too. Close TREE itself, or each variant's own folder, and the base for new ones.
- Variants share a linked file's permissions, so `chmod -R` on one reaches the others. If that closes the
  file, it reaches later variants too. If it opens the file or you change its group, later ones get a new
  copy. Change only the variant's own folder.
- A variant's `.variant` file stays readable. It lists the command that was started, and the name and
  SHA-256 of every input, even one in a private folder. To hide it, close the variant's folder.
- A private folder outside the base doesn't count. So a file that a link or a `replace` takes from one
  keeps its own permissions, and a base inside one gives open variants. Close the file or the base itself.

### Looking after the tree
- **After a failure or a crash, update the tree again before you clear out retired/,** since renamed
  folders pass through it.
- **If you start a simulator yourself, use `flock FOLDER`.** An update is then refused if it has to move
  that folder or replace a link in it. Without the lock, it only notices a file that's open for writing on
  a local disk, and `--run` starts the command in an unused folder even then.
- Keep your own copies of variants outside the tree, or in a folder with no `=` in its name. A copy such
  as a=1.bak is retired, reused or removed, and an empty folder with `=` in its name is removed.
- An input with a new time counts as changed. So copy a tree with `cp -a`, `rsync -aH` or `tar`, and keep
  each folder's `.variant` file.
- A stray file such as .DS_Store counts as a result, so delete it, or `--run` passes its folder over.
- An input that you add to a variant by hand, or swap and put back with its old time, isn't noticed. Make
  it an option.
- Don't let a tool merge duplicates in the variants. Hard links to a `writes` file are noticed, but those
  to a file that the simulator created aren't, and nor are symbolic links.

### The command
- **The command has your full rights.** Nothing confines it to its folder, so only `--run` a plan that you
  trust. What it starts as another user, or hands to a service or another machine, can't be stopped.
- What it leaves running gets 3 seconds to end. Anything still running is then killed, and the folder
  fails with `(work was left running)`. So `wait` for background work, and stop any server.
- The shell's process id lasts through those 3 seconds. So a helper that waits for it to go, such as
  `tail --pid=$$`, is killed. Have the command stop that helper itself.
- Don't `flock` the folder in the command. It's already locked, so that would wait forever.
- A command that removes `.variant` fails, and later updates are refused with `… is in the way`. Move that
  folder out of the tree.
- Each running command takes six open files, out of `ulimit -Hn`. Beyond that, folders fail, so run again
  with fewer `--jobs`.
- Unused folders from a version of this program that didn't order files' times keep theirs. Delete those
  before you run `make` in them.

### Inputs and results
- Nothing can check that `writes` lists all that the simulator changes. A linked file that you leave out is
  only protected by being read-only, and even a `touch` of it retires every variant that shares it. So list
  the files that the simulator touches too.
- The simulator is an input only if it's in the base. Keep it there, if a new version should retire results.
- A folder's name isn't an input, so results can be renamed under a wrapper that takes its seed from `$PWD`.
  Pass it `{{seed}}`. Keep the `run` line while you change options, since without it neither commands nor
  names are compared.
- Results that hold their own full path, as after `ln -s "$PWD/out" latest`, may lead into another variant
  after a rename. Use relative paths.
- The copy of a symbolic link doesn't show what the simulator writes to its file. Have the command make
  that link.
- To change a file that isn't made of `key = value` lines, `replace` it. An array's row such as
  `[1000, 200],` is taken for a section, so a `set` of a later key is refused. Put the array on one line.

### Time and memory
- A group whose `forbid` lines rule out most combinations should come first. If it's last, even a plan of 45
  variants can run out of memory.
- Options with hundreds of `set` lines make a large update take minutes. Use `replace` for them.
- Thousands of hard links to `writes` files, as from `cp -al state checkpoint`, also cost minutes. Use `cp -a`.
- A linked file is read again whenever a command makes a hard link to it. Use `ln -s` for a large one.

## What's proved
The proofs start from the plan and the files as the program has read them, and end at the file operations
that it asks for. Where they say that something gets done, that's for a run that succeeds. They don't rule
out a crash of the program, and say nothing of what your command does.

- **Files that the simulator writes aren't shared.** A new variant never links a file that `writes` covers,
  and a reused folder gets its own copy of each that was linked. Every `writes` line covers something in
  the base, and a plain path covers itself and all below it, even as a choice in braces. Expanding braces,
  matching globs and noticing your own hard links are only tested.
- **Conflicts are reported before anything is written.** That covers two `set`s or two `replace`s that
  disagree in one variant, and a `set` that disagrees with a value that another option's `replace` changes.
  No other conflict is reported, and no `set`'s value is lost to another's. Finding and changing a value in
  a file, and the report's wording, are only tested.
- **Each permitted combination gets one folder,** at a path that spells out its options, and no two get
  the same one. Any other variant's folder that was found is moved to retired/, if it isn't there already.
  The order of the moves is only tested.
- **A change to a file reaches the symbolic links to it,** and can conflict with a change to one of them. A
  `set` or `replace` reaches no other file. Finding where each link leads is only tested.
- **Results stay only with the same inputs.** A variant only gets a folder that was built with the same
  folders, file names, contents and executable bits, unless SHA-256 collides. Those files were found
  unchanged, apart from its own copies of what `writes` covers. Under a `run` line, a started folder also
  has to have run the same command, and your own results have to have the names that the command uses.
  Finding those names in the `run` line, choosing among folders with identical inputs, and noticing results
  that arrive during an update are only tested.
- **Results aren't passed over.** Those that are found unchanged are only left over if every variant that
  could have them has other results. An unfinished folder doesn't count, and with `--run` no variant gets
  one. That they're found unchanged whenever they are, and that your own do reach a variant with their
  names, are only tested.
- **Results aren't deleted.** The program deletes only empty folders, its own files in .variants, and
  folders that it has just found unused. In an existing folder it replaces only `.variant` and linked
  files, and an update first checks that the folder is idle and locks it. That no result arrives between a
  check and the change is only tested.
- **A command only starts with `--run`, in a folder that was found unused** and has its variant's inputs.
  The start is recorded on disk first. The shell gets the `run` line with that variant's names put in, and
  no other change. That the locks keep two runs apart, and refusing an unsuitable name, are only tested.
- **A folder is only finished if its command succeeded.** The shell exited with 0, the program didn't kill
  it, and Stet's runtime reported that nothing left running had to be killed. After that, the inputs were
  found unchanged as above, and the whole folder was synced. It's only `done` once that's recorded on disk.
  The 3 seconds, and the runtime's report, are only tested.
- **A dry run only reads and locks.**

Two more things are checked as the program runs. It's denied any write outside the tree, though your command
isn't. And a run fails if a file that it copies has changed since it was first read.

## What's only tested
The proofs rest on these jobs, which are only tested:
- Reading the plan and the base folder, and finding the tree's folders.
- Hashing and copying files, remembering their hashes, and saving and reading `.variant`.
- Telling whether a file is unchanged, and noticing new files or a running simulator.
- Starting each file operation, and each command, from the right folder.

The tests also compare whole runs with a plain model of the spec, and check these things:
- A sound plan is accepted, and linked files really are shared and read-only.
- No result is lost, and no folder is run twice or wrongly finished, through a kill, a power failure, a disk
  error or several runs at once. These are simulated, and the scripts in test/ also kill the real program
  and check that its commands stop.
- A simulator under `flock` keeps its result at any moment of an update, and an input that's edited during
  a build never passes for the old one.
- Every unused folder gets its turn, in order and within `--jobs`, with the right line and exit code.
- Nobody whom a file or the base's folders shut out can read a new copy. The tests work that out from the
  permissions, and don't try it as another user.
- A changed file is newer than the unchanged ones that `writes` covers.
- Your own files are left alone, and a run and its dry run both refuse if one is in their way. The tree
  can't overlap its inputs, and a folder that's in use isn't moved.

To check all of this, run `stet prove --thorough` and then `stet test --thorough --scripts`.
