# Reviews

## 2027-01-07, at 3d1942d
I read the code and the claims, and ran the built program on ext4. I was root throughout, so what other
users can read comes from `ls -ln`. I found three bugs, and none is in the new `{{GROUP}}` code.

These behaved as documented:
- Placeholders that are repeated, quoted, unclosed, empty or misspelled, and 2,000 commands with `--jobs 200`.
- Names that aren't UTF-8 or have line breaks, hidden files under globs, and a plan with a BOM and CR LF.
- Results that are pipes, sockets, looping links, 1,500 folders deep or a 50 GB sparse file.
- SIGINT, SIGTERM and SIGHUP with a simulator that then exits with 0, `nohup`, a paused simulator, and a
  second `--run` with another plan while the first is busy.
- 30 runs that regrouped 500 finished variants, each with a SIGKILL due in 5 to 200 ms. Every result
  ended up with its own variant.
- A tree that's reached by a link or is inside a variant, a base of 100,000 files, and a dry run of
  20,000 options.

### Bugs, worst first
**1. A `writes` choice in braces is accepted, and its file is still shared.** The base has lap[1].csv and
pit.csv, each holding `0`. Use `--run` with this plan:

    base base
    link *.csv
    writes {lap[1].csv,pit.csv}
    run echo {{a}} >> "lap[1].csv"
    option a=1
    option a=2

- Right: each variant has its own lap[1].csv, as it does with a `writes` line for each file, or else the
  plan is refused. SPEC.md says that writable files are never shared, and NOTES.md that a choice which
  matches nothing is refused.
- Seen: the plan is accepted with no warning. pit.csv is copied, but both variants' lap[1].csv are one
  read-only file. As root, a=1's line appears in a=2's file too, and it prints
  `failed   a=1 (lap[1].csv was changed)` and `skip     a=2`.

**2. A restricted file is opened to a group that couldn't read it.** The base has mode 755, and the plan is
`base base` and `option a=1`. Run it with a primary group other than 1234. The base has two files:
- secret, with mode 640 and group 1234.
- acl, with the ACL `user::rw-,user:4321:r--,group::---,mask::r--,other::---`.

Neither can be read by the rest of the runner's group.
- Right: nor can their copies. The program takes that care over folders, and README.md gives no such
  limit for files.
- Seen: both copies have mode 640, the runner's group and no ACL. So all of that group, which may be
  `users`, can read them, and group 1234 and user 4321 can't. The same happens to secret if the base has
  mode 2775 and group 1234, though the variant's folder gets both.

**3. An update takes minutes if the simulator checkpoints by hard links.** base/state has 2,000 small
files. The plan has `writes state`, `run cp -al state checkpoint` and 50 options, seed=1 to seed=50. Use
`--run`, which takes 4 s, and then run it again with nothing changed.
- Right: 50 `keep` lines in about a second. Links inside a variant are allowed, and with `cp -a` as the
  command it takes 0.4 s.
- Seen: the right lines, after 285 s. Dry runs are as slow, and the time goes with the square of the
  files: for two variants, 0.5 s with 500, 1.9 s with 1,000 and 7.9 s with 2,000.

### For the owner to decide
1. **Should results that you made yourself move to a variant with another command?** This is the open
   question in NOTES.md, and it gives wrong answers with exit code 0. With `run echo {{laps}} > out`, and
   options that change no file:
   - Run laps=5 and laps=10 by hand, and rename the group to n. The results are swapped: laps=10 goes to
     n=5, and laps=5 to n=10.
   - Run laps=10 by hand, drop it, and later add laps=70. The 10-lap results are restored as laps=70, and
     `--run` doesn't run it.
   - Run laps=10 by hand and laps=50 by `--run`. Then keep only 50, in a group named n. n=50 gets the
     10-lap results, and its own are retired as `(command was changed)`, though that command is the same.
2. **Should a plan with no `run` line ignore recorded commands?** Finish laps=5 and laps=10 as above, take
   the line out and rename the group. They're swapped too, and say `(finished)`. Putting the line back
   swaps them back.
3. **Is a folder finished if part of its command had to be killed?**
   `run bash -c "seq 300000 > >(sort -r | gzip > out.gz)"` prints `done`, and out.gz is empty.
   `run (sleep 1; echo r > out) &` prints `done` with no out. Neither warns, or is run again.
4. **Should `chmod` on one variant reach the others, and new ones?** README.md suggests `chmod` to close
   a variant. `chmod -R go-rwx a=1` also closes its linked files in a=2, and in an a=3 that's added later.
   After `chmod -R a+rX a=1`, a new variant's link to a file of mode 600 in the base has mode 444.
5. **Should one command that removes `.variant` block the whole tree?** It fails as documented, but then
   the next run is refused with `a=1/race.ini is in the way`, and the folder isn't retired.
6. **Should README.md warn that a folder's name isn't an input?** A wrapper that takes its seed from
   `$PWD` has its results renamed from seed=7 to seed=8, as `(finished)`.

You've settled these already, and they still hold. A stray .DS_Store makes an unused folder
`(has results)`, so `--run` passes it over. A backup a=1.bak becomes the results of a new a=2 with the same
inputs. An input that's added by hand isn't noticed. A base inside a private folder gives public variants.
