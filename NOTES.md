# Notes

## Open questions
None.

## Rules that must always hold
1. A file that the simulator writes is never shared, with another variant or with the base folder.
2. If two options of one variant set the same value differently, I'm told before any folder is
   built or moved.
3. Results stay with a variant only if all of its inputs are identical to those that produced them, and
   names only choose among such folders. If the plan has a `run` line, a started folder's command, with
   the names put in, is one of its inputs. Results that I made myself have no command, so their folder's
   path, live or retired, has to have the variant's GROUP=NAME for every group that the command uses.
4. When I change the options, my results follow their inputs. They're never deleted, even if the
   program is killed or the power fails.
5. I get one folder for each permitted combination, and none for a forbidden one.
6. My base folder, my option files and anything else of mine in the tree are never changed. A folder
   that's taken for a variant or a leftover is the program's, and not mine. That's one with `=` in its
   name and a `.variant` file, even my own copy such as a=1.bak, or an empty one that has `=` in its
   name or is retired or retired/N.
7. A change to a file by its own name, which is its path in the base with no symbolic link in it,
   reaches every name in the base that leads to it by symbolic links.
8. A command only starts in a folder that's just as it was built, with that variant's inputs, and never
   twice in one folder. It gets that variant's names, and no other part of its text is changed.
9. A folder is finished only if its command exited with 0, none of its work had to be killed, it changed
   no input other than what `writes` covers, and all its results are safely on disk. That holds even if
   the program is killed or the power fails.
10. Nobody whom a file's mode, group or ACL shuts out can read a new copy of it anywhere in the tree.
    Its own owner doesn't count as shut out, since they can change its mode.

## Other rules
### The plan
- A line of the plan or of a settings file ends at LF, CR LF or CR. A `#` begins a comment only at the
  start of a line.
- The plan can't be inside the base folder, and a new tree has to be missing or empty.
- The base can't have `.variant` at its top, or variant.log if the plan has a `run` line.
- A `link` that matches no file, a `forbid` that names no known option, and a plan that forbids
  everything are refused. So is one choice in a `writes` line's braces that matches nothing.
- A pattern is read both as a glob and as it's spelled, so `lap[1].csv` covers lap[1].csv and
  lap1.csv. One with no slash matches that name at any depth. A choice in braces may end in a slash, and
  a blank in one is part of its name.
- A file with braces in its own name, such as `a{1,2}`, is covered if all that they stand for are among the
  pattern's choices. A choice that's no glob by itself, as in `{!a,b}`, is allowed in `link` but not in `writes`.
- Options conflict only if a permitted variant has both. Values are compared as text, so 1.0 and
  1.00 differ.
- `replace` and `set` only change what's there: the file has to be in the base, and the key on
  exactly one line. A value runs to the end of its line, so it includes any comment there.
- The command is the rest of its line, without the blanks around it, and is compared as text.
- A name is put into the command as it's spelled, before the shell reads it, even inside quotes. Single
  braces are left alone, and so is a `{{` with no `}}` after it. The line is read from the left, so
  `{{{a}}}` asks for a group named `{a`.
- The limit on names in a group that the command uses holds with or without `--run`, and also covers an
  option that's always forbidden.

### Inputs
- Empty folders are inputs too, and the times of the base's files aren't.
- A pipe, a device or a link to nothing in the base is an error. Hard links there are separate files.
- A symbolic link that leaves the base and comes back into it counts like any other. A `writes` that covers a
  folder's own name covers the links to that folder too. A `link` line only covers the names it matches.
- For the order of a new variant's times, a file counts as changed only if its contents differ from the
  base's. The unchanged files that `writes` covers are dated back, so they may be far older than the variant.
- A file that's newly listed under `link` stays a copy in the folders that already exist.
- A late `writes` line brings back results that were retired because the simulator changed that
  file, unless the file was linked then.
- Root can write to a linked file, though it's read-only. That doesn't affect the base folder.

### Permissions
- A folder gets its whole mode, whatever the umask, with the owner's read, write and enter added. The
  variant's own folder takes the base folder's.
- A file's mode is cut by the umask, unless it has an ACL. It inherits no ACL from the tree. Only its
  owner can use it if the tree's disk can't keep its ACL, or if it's linked and its ACL's mask is `-w-`.
- A copy that replaces a link in an existing folder gets the permissions that its original has now.
- A folder counts as private if it has an ACL, or its group or others can't both read and enter it.

### Updates
- Of several variants with identical inputs, only one gets each folder of results. They aren't copied.
- Among such variants, folders with results are placed first, whether they're finished, running or my own,
  then unfinished ones, and then unused ones. Of each kind, those already at their path stay. The rest are
  paired by how many GROUP=NAME parts their paths have in common, in any order, with the most first.
- Where names tie, variants with no folder at their path choose first, and then in the plan's order.
  Each takes a live folder before a retired one, the latest retired first, and then by path.
- A started folder that's retired says `(command was changed)`, even if a file has changed too, unless the
  `run` line, with the names in that folder's path, gives the command that it ran. So one whose option was
  dropped or renamed says `(finished)` or `(unfinished)`.
- A run is refused if anything of mine, even another tree, is where a variant has to go.
- If retired is a file or a symbolic link, only a run that has to move or remove a folder is refused. Every
  run is refused if a file or a link keeps it from making its folders in .variants.
- A run is refused while a variant's copy of a `writes` file has a hard link outside that variant.
  Folders that stay in retired/ may be merged.
- A run waits for any other update of the same tree, and for anyone who holds `flock` on the tree. So does
  each start of a command.
- A folder that gets results while a run is about to remove it stays in retired/, and the run prints
  a `spare` line for it. One that's about to get other names in the command stays there too, but then
  the run stops with exit code 3, and the next one finishes the job.

### Commands
- The lines for the commands come in the plan's order, in whatever order they end.
- A folder says `(running)` if it was started, hasn't finished and is locked, by anyone. My own `flock` on
  any other folder doesn't change its line.
- A running folder whose input or command has changed would have to move, so that update is refused.
- A folder is also skipped if, when its turn comes, a file that `writes` covers is shared (rule 1).
- A file error in one variant doesn't stop the other simulators. Its line is `failed   PATH (the error)`,
  and the program exits with 3, not 4.
- A command that changes or removes `.variant` fails with `(.variant was changed)`.
- Ctrl-C, SIGTERM and SIGHUP are passed on to the simulators, which are killed 2 s later. A command that
  reads the terminal is killed at once, and fails with `(signal 9)`.
- What a failed command leaves running gets its 3 s too, and the line still gives the exit code or signal.
