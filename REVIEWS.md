# Reviews
All of these findings are settled. Bugs 1 and 2 and questions 1 and 3 of the first review are fixed, and so is
question 1 of the second. A new variant no longer links to a copy that was opened, as in the first review's
question 4. The rest stay as they are, and README.md's limits give the ways round.

## 2027-01-07, at 3d1942d
I read the code and the claims, and ran the built program on ext4. I was root throughout, so what other
users can read comes from `ls -ln`. I found three bugs, and none is in the new `{{GROUP}}` code.

These behaved as documented:
- Placeholders that are repeated, quoted, unclosed, empty or misspelled, and 2,000 commands with `--jobs 200`.
- Names that aren't UTF-8 or have line breaks, hidden files under globs, and a plan with a BOM and CR LF.
- Results that are pipes, sockets, looping links, 1,500 folders deep or a 50 GB sparse file.
- SIGINT, SIGTERM and SIGHUP with a simulator that then exits with 0, `nohup`, a paused simulator, and a
  second `--run` with another plan while the first is busy.
- 30 runs that regrouped 500 finished variants, each with a SIGKILL due in 5 to 200 ms. Every result
  ended up with its own variant.
- A tree that's reached by a link or is inside a variant, a base of 100,000 files, and a dry run of
  20,000 options.

### Bugs, worst first
**1. A `writes` choice in braces is accepted, and its file is still shared.** The base has lap[1].csv and
pit.csv, each holding `0`. Use `--run` with this plan:

    base base
    link *.csv
    writes {lap[1].csv,pit.csv}
    run echo {{a}} >> "lap[1].csv"
    option a=1
    option a=2

- Right: each variant has its own lap[1].csv, as it does with a `writes` line for each file, or else the
  plan is refused. SPEC.md says that writable files are never shared, and NOTES.md that a choice which
  matches nothing is refused.
- Seen: the plan is accepted with no warning. pit.csv is copied, but both variants' lap[1].csv are one
  read-only file. As root, a=1's line appears in a=2's file too, and it prints
  `failed   a=1 (lap[1].csv was changed)` and `skip     a=2`.

**2. A restricted file is opened to a group that couldn't read it.** The base has mode 755, and the plan is
`base base` and `option a=1`. Run it with a primary group other than 1234. The base has two files:
- secret, with mode 640 and group 1234.
- acl, with the ACL `user::rw-,user:4321:r--,group::---,mask::r--,other::---`.

Neither can be read by the rest of the runner's group.
- Right: nor can their copies. The program takes that care over folders, and README.md gives no such
  limit for files.
- Seen: both copies have mode 640, the runner's group and no ACL. So all of that group, which may be
  `users`, can read them, and group 1234 and user 4321 can't. The same happens to secret if the base has
  mode 2775 and group 1234, though the variant's folder gets both.

**3. An update takes minutes if the simulator checkpoints by hard links.** base/state has 2,000 small
files. The plan has `writes state`, `run cp -al state checkpoint` and 50 options, seed=1 to seed=50. Use
`--run`, which takes 4 s, and then run it again with nothing changed.
- Right: 50 `keep` lines in about a second. Links inside a variant are allowed, and with `cp -a` as the
  command it takes 0.4 s.
- Seen: the right lines, after 285 s. Dry runs are as slow, and the time goes with the square of the
  files: for two variants, 0.5 s with 500, 1.9 s with 1,000 and 7.9 s with 2,000.

### For the owner to decide
1. **Should results that you made yourself move to a variant with another command?** This is the open
   question in NOTES.md, and it gives wrong answers with exit code 0. With `run echo {{laps}} > out`, and
   options that change no file:
   - Run laps=5 and laps=10 by hand, and rename the group to n. The results are swapped: laps=10 goes to
     n=5, and laps=5 to n=10.
   - Run laps=10 by hand, drop it, and later add laps=70. The 10-lap results are restored as laps=70, and
     `--run` doesn't run it.
   - Run laps=10 by hand and laps=50 by `--run`. Then keep only 50, in a group named n. n=50 gets the
     10-lap results, and its own are retired as `(command was changed)`, though that command is the same.
2. **Should a plan with no `run` line ignore recorded commands?** Finish laps=5 and laps=10 as above, take
   the line out and rename the group. They're swapped too, and say `(finished)`. Putting the line back
   swaps them back.
3. **Is a folder finished if part of its command had to be killed?**
   `run bash -c "seq 300000 > >(sort -r | gzip > out.gz)"` prints `done`, and out.gz is empty.
   `run (sleep 1; echo r > out) &` prints `done` with no out. Neither warns, or is run again.
4. **Should `chmod` on one variant reach the others, and new ones?** README.md suggests `chmod` to close
   a variant. `chmod -R go-rwx a=1` also closes its linked files in a=2, and in an a=3 that's added later.
   After `chmod -R a+rX a=1`, a new variant's link to a file of mode 600 in the base has mode 444.
5. **Should one command that removes `.variant` block the whole tree?** It fails as documented, but then
   the next run is refused with `a=1/race.ini is in the way`, and the folder isn't retired.
6. **Should README.md warn that a folder's name isn't an input?** A wrapper that takes its seed from
   `$PWD` has its results renamed from seed=7 to seed=8, as `(finished)`.

You've settled these already, and they still hold. A stray .DS_Store makes an unused folder
`(has results)`, so `--run` passes it over. A backup a=1.bak becomes the results of a new a=2 with the same
inputs. An input that's added by hand isn't noticed. A base inside a private folder gives public variants.

## 2027-01-08, at bf311b9
The code is the same as in the last review, so I looked elsewhere and didn't try its bugs again. I read the
code and ran the built program on ext4, as root, so who can read a file comes from its modes. I found four
more bugs. None loses results.

These behaved as documented:
- A tree that reaches the base by `..` or a dangling link, one unpacked by `tar` on another disk, one with
  8 KB paths, and one whose store was deleted. A plan and a `.variant` that are cut short.
- 140,000 links to the same contents, which is over the disk's limit for one file. 4,000 random `link` and
  `writes` patterns gave no panic.
- Commands that signal their own group or parent, use `timeout` or `setsid`, or remove variant.log, and a
  run with SIGCHLD ignored.
- One slow job that writes heavily among 300 quick ones, and the order of 3,000 lines with `--jobs 16` and
  a stalled reader.
- 400 renames of a folder while another program kept opening one of its results.

### Bugs, worst first
**1. An update reopens a folder that you closed above the variants.** Use `--run` with this plan, a base of
mode 755, and umask 022:

    base base
    run echo secret > out
    option car=proto
    option fuel=heavy
    option fuel=light

Then `chmod 700 TREE/car=proto`, add `option seed=1` to the plan, and update.
- Right: car=proto still has mode 700. It's at the same path with the same results in it, and README.md
  suggests `chmod` to close variants. It does stay 700 if any variant in it is kept.
- Seen: two `rename` lines, exit code 0 and no warning. car=proto has mode 755, so everyone can read
  both results.

**2. A plan of 45 variants takes gigabytes if the group that rules out the rest comes last.** It varies one
parameter at a time. Groups g1 to g9 each have options 0 to 4, and then come vary=g1 to vary=g9. Each of the
nine has a line like this one:

    forbid g9=1,2,3,4 vary=g1,g2,g3,g4,g5,g6,g7,g8

- Right: a dry run prints 45 `add` lines at once. With the vary options first, that takes 0.01 s and 13 MB.
  README.md only says that the order of groups decides the paths.
- Seen: with data capped at 12 GB to protect the machine, it stopped after 12 s with `stopped: Memory` and
  exit code 102, having used 5.7 GB. With eight parameters it prints the 40 lines, in 4.4 s and 1.8 GB.

**3. A row of an array is taken for a section, so a sound `set` is refused.** The plan has `option a=1` and
`set car.toml: [car] fuel = 20`, and base/car.toml is:

    [car]
    torque = [
      [1000, 200],
    ]
    fuel = 10

- Right: fuel becomes 20, as it does if the array is on one line. It's on just one `key = value` line,
  under `[car]`, and `[1000, 200],` is no section's heading.
- Seen: `base/car.toml has no setting [car] fuel`, and exit code 1. It accepts
  `set car.toml: [1000, 200] fuel = 20`.

**4. Options with hundreds of `set` lines make an update take minutes.** base/r.ini has `k1 = 0` to
`k2000 = 0`. car=1 and car=2 each set k1 to k500, as a generated car setup might. 100 seeds and 50 lap
counts, which change no file, make 10,000 variants.
- Right: a dry run on a new tree takes seconds at most. With the same two files given by `replace`, it
  takes 0.05 s.
- Seen: 280 s. It goes with the square of the lines: 20 s with 125 in each option, and 67 s with 250.

### For the owner to decide
1. **Should a file that an option changes be newer than the others?** Each copy gets the time of the build,
   so `make` gives wrong results with exit code 0. The base has race.ini with `fuel = 1`, a Makefile that
   copies it to model.bin, and that model.bin. The plan has `writes model.bin`,
   `run make && cp model.bin out`, and options that set fuel to 10 and to 20. Both are `done`, and both
   results say `fuel = 1`. In a `cp -a` of the base that's edited by hand, `make` does rebuild it.
2. **Should `--run` skip a folder in which a file is open for writing?** README.md asks for `flock`, but
   says that such a simulator is noticed without it. With `writes state`, hold a=1/state open for writing,
   and don't write yet. A rename is refused with `a=1 is in use`, but `--run` starts a second simulator
   there. state gets both their lines, and the folder says `(finished)`.
3. **Should a symbolic link count as sharing, as a hard link does?** Some tools merge duplicates that way.
   With `writes state`, do `ln -sf ../a=1/state a=2/state` in a new tree, and use `--run`. a=2 says
   `(has results)` and isn't run, and its state shows what a=1 wrote. The exit code is 0.
4. **Should README.md warn about results that hold their own path?** The command ends with
   `ln -s "$PWD/out.1" latest`. Rename a=x to a=z, and a=y to a=x. Now a=z/latest gives the other
   variant's result.
5. **Should a link to a file that the simulator writes stay a link?** The base has `current -> state`, and
   the plan has `writes state`. They become separate copies, as documented, so a simulator that writes state
   and then reads current gets the old contents, and is `done`.
6. **Should `touch` on one linked file retire every variant that shares it?** After `touch a=1/mesh`, which
   changes no contents, the finished a=2 is retired too, as `(mesh was changed)`.
7. **Should a job wait if there are too few open files?** With `ulimit -n 1024`, `--jobs 200` and 400
   variants of `sleep 2`, the first 168 ran. All the other 232 were `failed`, and stayed unused.
8. **Is it worth reading a linked file again whenever a command links to it?** With a 1 GB linked mesh, 40
   variants and `--jobs 4`, `run mkdir w && ln mesh w/mesh` took 84 s, and `run true` took 6 s.
