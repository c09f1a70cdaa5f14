# Notes

## Open questions about the spec
- **What makes one association inner and another outer?** SPEC.md gives them no field for it. Here
  an association may say `inside DOMAIN`, and then its level has to be below that domain's. Where
  nothing is said, the levels themselves give the order, so only a tie is an error. Two levels that
  were swapped are therefore caught only if `inside` is written. Should it be required?
- **May two associations on one service stand side by side at one level,** as two operators' do in
  many real networks? SPEC.md says "strictly increasing", so that's an error here.
- **SPEC.md gives no file format.** README.md describes the one that was chosen.

## Rules that must always hold
1. A folder is never called clean if an association lists an endpoint ID twice, or has one outside
   1 to 8191.
2. A folder is never called clean unless, on each service, the levels strictly increase from the
   innermost association to the outermost.
3. A folder with no mistake is called clean, and each mistake is printed with its file and line.
4. A file that doesn't parse gets only its parse errors. Nothing that it says, or said earlier,
   helps another file to pass.
5. Once the changes stop, the last report is exactly that of the folder as it now stands.
6. A domain file that couldn't be read is an error, and is never passed over in silence.
7. The watcher never changes the operators' files.
