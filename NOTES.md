# Notes

## Open questions
None.

## Rules that must always hold
1. A file that the simulator writes is never shared, with another variant or with the base folder.
2. If two options of one variant set the same value differently, I'm told before any folder is
   built or moved.
3. Results stay with a variant only if all of its inputs are identical to those that produced them.
   The command's text is an input of each folder that it was started in, if the plan has a `run` line.
   That's the text with the names put in, so such a folder only goes to a variant with the same text.
4. When I change the options, my results follow their inputs. They're never deleted, even if the
   program is killed or the power fails.
5. I get one folder for each permitted combination, and none for a forbidden one.
6. My base folder, my option files and anything else of mine in the tree are never changed. A folder
   that's taken for a variant or a leftover is the program's, and not mine. That's one with `=` in its
   name and a `.variant` file, even my own copy such as a=1.bak, or an empty one that has `=` in its
   name or is retired or retired/N.
7. A change to a file by its own name, which is its path in the base with no symbolic link in it,
   reaches every name in the base that leads to it by symbolic links.
8. Names only choose among folders with identical inputs.
9. A folder is finished only if its command exited with 0, it changed no input other than what `writes`
   covers, and all its results are safely on disk, even if the program is killed or the power fails.
   It's never finished if any of its work had to be killed.
10. A command only starts in a folder that's just as it was built, with that variant's inputs, and never
    twice in one folder.
11. A command gets the names of the variant that it's started for, and no other part of its text is
    changed. So a `run` line with no `{{` is run and compared just as it's written, in older trees too.
12. Results that I made myself never move to a variant with another name in a group that the command uses.
    Their folder's path, live or retired, has to have that variant's GROUP=NAME for every such group.
13. Nobody whom a file's mode, group or ACL shuts out can read a new copy of it anywhere in the tree.
    Its own owner doesn't count as shut out, since they can change its mode.

## Other rules
- An input is its path, its contents and whether it's executable. Empty folders count too.
- Where `--run` started nothing, any new file in a variant, or change to a `writes` file, is a result,
  even if my own run crashed. An input that's added by hand, or put back with its time, isn't noticed.
- A setting is a `key = value` line.
- `writes` may not name a file that the simulator creates.
- The simulator is an input only if it's in the base. It isn't looked for beyond `flock` and open files.
- Symbolic links in the base folder are followed, and a variant gets what they lead to. A pipe, a
  device or a link to nothing is an error.
- A link that leaves the base and comes back into it counts like any other. A `writes` that covers a
  folder's own name covers the links to that folder too. A `link` line only covers the names it matches.
- A folder's permissions are its whole mode, whatever the umask, with its group and its POSIX access
  ACL. If I can't give it that group, the group and others get only what both had, or with an ACL, nothing.
- A file's mode is cut by the umask, unless it has an ACL. It inherits no ACL from the tree. Only its
  owner can use it if the tree's disk can't keep its ACL, or if it's linked and its ACL's mask is `-w-`.
- A copy that replaces a link in an existing folder gets the permissions that its original has now.
- A linked file that I've opened with `chmod`, or given another group, isn't shared with new variants.
- A folder counts as private if it has an ACL, or its group or others can't both read and enter it.
- The plan can't be inside the base folder, and the tree can't overlap any input. A new tree has to
  be missing or empty.
- Options conflict only if a permitted variant has both. Values are compared as text, so 1.0 and
  1.00 differ.
- A `replace` counts as setting each value in which its file differs from the base's, so another
  option's `set` can conflict with it.
- `replace` and `set` only change what's there: the file has to be in the base, and the key on
  exactly one line. A value runs to the end of its line, so it includes any comment there.
- A line of the plan or of a settings file ends at LF, CR LF or CR.
- A `link` that matches no file, a `forbid` that names no known option, and a plan that forbids
  everything are refused.
- A `writes` that matches no file or folder of the base is refused, and so is one choice in its
  braces that matches none. A `#` begins a comment only at the start of a line.
- A pattern is read both as a glob and as it's spelled, so `lap[1].csv` covers lap[1].csv and
  lap1.csv. One with no slash matches that name at any depth. The same goes for each choice in
  braces, in `link` as in `writes`. A choice may end in a slash, and a blank in one is part of its name.
- Of several variants with identical inputs, only one gets each folder of results. They aren't copied.
- Where names tie, variants with no folder at their path choose first, and then in the plan's order.
  Each takes a live folder before a retired one, the latest retired first, and then by path.
- For the order of a new variant's times, a file counts as changed only if its contents differ from the
  base's. The unchanged files that `writes` covers are dated back, so they may be far older than the variant.
- A file that's newly listed under `link` stays a copy in the folders that already exist.
- A late `writes` line brings back results that were retired because the simulator changed that
  file, unless the file was linked then.
- Anything in the tree that isn't in a variant's folder is left alone. If it's where a variant has to
  go, the run is refused. That includes another tree.
- If retired is a file or a symbolic link, a run that has to move or remove a folder is refused, and so
  is its dry run. Every run is refused if a file or a link keeps it from making its folders in .variants.
- A run waits for any other on the same tree, and for anyone who holds `flock` on the tree. So does
  each start of a command. Nothing waits for a simulator that another run started.
- Linked files are read-only, which doesn't stop root. If one is written anyway, the next run retires
  every variant that shared it. The base folder isn't affected.
- A run is refused while a variant's copy of a `writes` file has a hard link outside that variant,
  as after `cp -al` or merging duplicates. Folders that stay in retired/ may be merged.
- A folder that gets results while a run is about to remove it stays in retired/, and the run prints
  a `spare` line for it. One that's about to get other names in the command stays there too, but then
  the run stops with exit code 3, and the next one finishes the job.
- The command is the rest of its line, without the blanks around it, and is compared as text. If both it
  and a file have changed, the line says `(command was changed)`.
- A started folder that's retired says `(command was changed)` unless the `run` line, with the names in that
  folder's path, gives the command that it ran. So one whose option was dropped or renamed says `(finished)`
  or `(unfinished)`.
- The `run` line is read from the left, so `{{{a}}}` asks for a group named `{a`.
- The limit on names in a group that the command uses also covers an option that's always forbidden.
- A file error in one variant doesn't stop the other simulators. Its line is `failed   PATH (the error)`,
  and the program exits with 3, not 4.
- A folder says `(running)` if it was started, hasn't finished and is locked, by anyone. My own `flock` on
  any other folder doesn't change its line.
- A running folder whose input or command has changed would have to move, so that update is refused.
- A folder is also skipped if, when its turn comes, a file that `writes` covers is shared (rule 1).
- A command that changes or removes `.variant` fails with `(.variant was changed)`.
- Ctrl-C, SIGTERM and SIGHUP are passed on to the simulators, which are killed 2 s later. A command that
  reads the terminal is killed at once, and fails with `(signal 9)`.
- What a failed command leaves running gets its 3 s too, and the line still gives the exit code or signal.
