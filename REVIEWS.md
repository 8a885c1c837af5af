# Reviews

## 2027-01-07, at e30cdc4

One bug was found, in how questions are shown. No wrong equilibrium, band or warning was found.

### Bug: with both outputs in a file, a colleague's change is overwritten on a question that's never shown

**Input.** At a terminal, in a folder with a copy of stalling.curve. The editor here deepens the stall, and also stands in for a colleague who adds a point to the file meanwhile:

    cp stalling.curve fan.curve
    cat > editor <<'END'
    #!/bin/sh
    echo '80 100 400 # colleague' >> fan.curve
    sed 's/^45 .*/45 60 90.5/' stalling.curve > "$1"
    END
    chmod +x editor
    VISUAL=./editor fan-curve fan.curve > log 2>&1

Then type `y`, to accept the edit that you're warned about.

**The right answer.** The terminal shows `The file was changed elsewhere. Replace the curve, and overwrite that?` before a yes can count. Rule 7 in NOTES.md says that such a change is only overwritten after I'm asked about it at a terminal, and README.md says that the questions appear on the terminal even if the answers go to a file. NOTES.md expects this way of running it, since it promises the warning when both outputs go to a file.

**What it did.** The terminal showed only this, and waited:

    WARNING: this edit lets the cabinet hunt at new loads
      90.5 <= load < 100 W

The question went to `log`, so the screen was the same as for an ordinary edit. The `y` saved the edit, and the colleague's line was lost with no word on the terminal.

`Replace the curve and save it?`, `Mend it in the editor?` and `load>` go to the file too. So a file that's rejected at the start leaves the program waiting at a blank screen. The question is shown properly with `> log`, `2> log`, `| tee log` and `2>&1 | tee log`.

### For the owner to decide

Each of these was seen. They may be as you want them, but could hurt a user.
- **Only LF and CR end a line.** In `20 20 40\n35 40 130\n# stall<U+2028>45 60 100\n50 70 160\n`, the point at 45 is part of the comment, so 110 W gets one equilibrium and no warning, where the four points have three. U+0085, a form feed and a vertical tab do the same. NOTES.md says so, but an editor may show that point on its own line (rule 8).
- **A file that's cut short inside its last number opens without a word.** Without its last two bytes, stalling.curve ends at 30 W and not 300, and is answered for that. Only the missing line ending shows it.
- **An editor in a pipe can use up the loads.** With one that reads its input, `edit\n110\n160\n` answers neither load, and exits with 0. README.md warns of it.
- **A save parts hard links.** The name that was opened gets the edit, and another name for that file silently keeps the old curve.
- **The Tab key is dropped at the prompt.** `bands 150<Tab>350` shows as `bands 150350` and is refused, although tabs may separate those words. A piped tab works, and so does one in a bracketed paste.
- **Rounding.** A stall from 100.004 to 100.001 W reads `cooling falls from 100 to 100 W`. The ends of a band, and a load with an equilibrium, aren't rounded, although the ticket asks for that. It's the open question in NOTES.md.

### What was tried

- **Answers:** 4,000 random sessions of loads, `bands`, ranges and an edit, against a separate model in exact fractions. They had ties, flat stretches, loads within a hundredth of a point, halfway roundings, negative and very long numbers, and mixed line endings. Every line, warning and saved file matched.
- **Text:** byte-order marks, UTF-16, odd spaces, control characters, malformed numbers, a curve given twice, and the program piped into itself.
- **Files:** links, a pipe, and a file that's deleted, changed or replaced by a folder during an edit, or changed during the question. In 30 races of two saves, one won each time and the other exited with 1. Permissions weren't tried, since the review ran as root.
- **Editors and terminals:** vim, ed, editors that fail, are killed or delete the draft, Ctrl-C, history, a dumb terminal, and pastes of 2,000 loads.
- **Size:** `bands` or the warning takes about a second on 200,000 noisy points with seven places. Opening, editing and saving 2,000,000 points takes 5 s, and 500,000 loads take 9 s.
- **Proofs:** `stet prove` still passed on a scratch copy that drops some edits without asking, leaves the question out of a plain prompt, prints nothing for a band that hunts, and swaps a range's ends. The program does none of these, but README.md shouldn't call them proved.

## 2027-01-07, at d5fb648

A second review of the same code, which looked where the first didn't. The bug above is still open. One more was found, and it only affects the screen. No wrong answer, and no wrong or partial save, was found.

### Bug: with `| tee log`, the prompt scrambles the answers on the screen, and erases parts of long ones

**Input.** At a terminal, run this and type `110` a few times:

    VISUAL=true fan-curve stalling.curve | tee log

For the erasing, run this and type `bands` a few times:

    awk 'BEGIN { for (i = 0; i < 400; i++) print i, 5, 2 * i - 3 * (i % 2) }' > noisy.curve
    VISUAL=true fan-curve noisy.curve | tee log

**The right answer.** The screen shows each answer as README.md does, with the prompt after it. SPEC.md asks for a program that prints whole lines, and `tee` is the usual way to keep a session's answers while reading them.

**What it did.** It depends on timing. In tmux at 80 columns, 82 of 100 answers to `110` were staggered, mostly like this, with a number split between two rows:

    load> 110
    110 W: 3 equilibria, WARNING: the cabinet could hunt between them
                                                                       95/3 (~31.67)
    : stable, cooling rises
                             125/3 (~41.67): not stable, cooling falls
                                                                        275/6 (~45.8
    3): stable, cooling rises

In 30 answers to `bands` at 100 columns, 19 lines were partly erased. Here the band's loads, `351 <= load <= 352 W`, are gone from the screen:

    load> veral equilibria, WARNING: the cabinet could hunt between them

The file `log` was complete. Neither fault appeared without the pipe, and the answers to `110` were also right with `2>&1 | tee log`.

### For the owner to decide

Each of these was seen. They may be as you want them, but could hurt a user.
- **With `2> log`, a failed save looks like a good one.** On a read-only file, a yes to `Replace the curve and save it?` shows only `The edited curve is in use.`, and `quit` exits with 0. The edit is then gone, and only `log` says that it wasn't saved.
- **`quit` doesn't mention a curve that's still unsaved.** The failed save is reported once, when it happens, and no copy of the edit is left.
- **A `y` that's typed ahead overwrites a colleague's change.** Type `y` and Enter while an editor that doesn't read the terminal is still open. If the file was changed meanwhile, that answers `The file was changed elsewhere` the moment it appears (rule 7).
- **That question makes you lose one of the two changes.** A yes drops your colleague's, and a no drops yours, with its draft. Closing the terminal at the question about saving drops your edit too.
- **An editor that returns at once has its work ignored,** as one in its own window does without a flag to wait. The program says only `The previous curve stays in use.` and deletes the draft. What the editor saves later never reaches the curve. README.md doesn't say that the editor has to wait.
- **A save can change a file's owner and group.** A colleague's file that you may write becomes yours. One with mode 666, in a group that you aren't in, lost that group too.

### What was tried

- **Permissions,** as root without its power to ignore them: a read-only file or folder, a folder that can't be listed, a colleague's file, and a file or draft that becomes unreadable. Each save was whole, or was refused with a message. With that power, a save kept the file's owner, ACL and attributes.
- **Paths:** `--`, a name that starts with `-`, isn't UTF-8 or has 255 bytes, and `..` after a link. A `TMPDIR` that's empty, missing, relative, a file, or has a space and a quote in it.
- **Streams:** closed or full outputs, closed input, `/dev/stdin` as the curve, a limit on file size, and a caller that waits for an answer before it closes the input.
- **Signals:** Ctrl-Z and `fg` in vim, at the question and at the prompt. SIGTERM and a closed terminal, in the editor and at the question. A draft that was saved in an editor that's still open survives both.
- **Terminals:** 0, 1 and 20 columns, no `TERM`, input left non-blocking, CR LF for Enter, and control characters or two answers in a paste.
- **Size:** `bands` takes under a second on 200,000 points that are flat, rising, a sawtooth or 100,000 separate stalls, and so does a paste of 50,000 loads. On 200,000 points, 1,000 loads take 11 s. A load on points of 100,000 digits takes 4 s.
