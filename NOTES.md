# Notes

## Rules that must always hold
1. Every temperature that I'm given has cooling exactly equal to my load, on the straight line between its two neighboring points.
2. No steady temperature is missed or listed twice, and a flat stretch that matches my load is given whole.
3. An equilibrium is called stable exactly when cooling rises with temperature there.
4. My load is flagged exactly when it has several separate equilibria.
5. A curve whose temperatures don't strictly increase is never used, and my previous curve stays in use.
6. My curve and its file are replaced only after I say yes.
7. A change that was made to the file elsewhere is only overwritten after I'm shown the question about it at a terminal, and answer `overwrite`.
8. Every point that I write on a line of its own is in the curve, or the curve is rejected, however its lines end. So no curve is used that has U+2028, U+2029, U+0085, U+000B or U+000C in a comment.
9. No edit brings a newly garbled line into my curve or its file.
10. Every load in the range is in exactly one band, whose verdict agrees with what I'm told when I type that load.
11. Before I'm asked to accept an edit, I'm shown exactly the loads that it would newly let hunt.
12. At a terminal, I see every question and every failure, wherever the outputs go.

## Other rules

### Curves and loads
- A curve's file must exist and be UTF-8. A link inside /tmp or `TMPDIR` that leads out of that folder is refused.
- No number has a range or a limit on its digits. Temperature and duty are in my own units, and duty affects no answer.
- An equilibrium is only stable if cooling rises on both sides of it. So a peak, a dip and a flat stretch are not stable, even a flat stretch between two rises. At an end of the curve, its one segment decides.
- The value after `~` is rounded like a falling stretch's cooling and duty. A stretch's two ends may then read the same.
- A lone CR doesn't end a piped load, and only spaces and tabs separate the words of a `bands` line.
- A line whose first word is `bands` and that has no valid range is refused with the usage, which doesn't repeat the line.

### Editing
- `edit` opens the curve in use, and doesn't reread the file. The warning compares the edit with that curve too, and is shown once, even if the question has to be repeated.
- A garbled line is reported before any other fault in an edit. A break in a comment comes before any fault in that line's numbers, and the first one is named.
- When a garbled line is compared with the previous ones, its place, its ending and a byte-order mark at the start of the text don't count.
- After any rejection, a terminal offers to reopen the rejected text, with U+FFFD for its bad bytes. If the file itself is rejected at the start and isn't mended, the program ends.
- If the editor exits with an error, the previous curve stays, and the message says where any changes were left. A rejected edit that I was mending is kept, and I'm asked again whether to mend it.
- An edit that I decline is dropped. Ctrl-C or the end of the input at a question means no.
- Any answer may be typed ahead, even `overwrite`, which is read once its question is on the screen.
- In a pipe, `edit` still runs the editor, so that a script can drive `ed`. If the curve was changed and is valid, the lines that follow are read as the answer until one is y or n.

### Saving
- A confirmed curve that can't be saved is still used, and the next `edit` offers to save it again. One that was read from a pipe or a device can never be saved.
- A file that still exists keeps its mode. One that was deleted is made again, with the mode that the umask gives any new file.
- An edit that changes nothing doesn't offer to restore a file that was deleted or changed elsewhere.
- If the file was changed elsewhere, a pipe's `y` puts the curve in use, but the file is left alone, with a message and exit code 1.

### Terminals and pipes
- A session is at a terminal if its standard input is one.
- `load>` isn't a question, so it may go to the file that standard error goes to.
- With the answers redirected, `load>` and a complaint wait until the latest answer has had 0.1 s to reach the screen, and the editor until it has had 0.5 s. A line that's typed before then gets no `load>`.
- Ctrl-C at `load>` drops the line. But on a dumb terminal, or if both outputs are redirected, it ends the program, there and at a question, and the edit isn't saved.
- History lasts for one session. A paste of several lines is answered line by line.

### Exit codes
- The exit code is 1 if there's no valid curve to start with, or if anything was refused or failed in a piped session. It's 2 for a wrong command line, or a file or input that can't be read.
- Answers that couldn't be written are reported when the session ends, with 101. If their reader has gone, the program ends at once with 141, and says nothing.
