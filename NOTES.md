# Notes

## Rules that must always hold
1. **Nobody learns what I've hidden.** Two directories that differ only in values hidden from a caller give that caller identical answers, including result counts and size limit errors.
2. **Nobody can even tell whether I filled it in.** A test on an attribute that's hidden from the caller is undefined, whether or not a value is stored, and so is its negation.
3. **A search finds the people that I asked for.** It returns exactly the entries in scope whose filter is true, and says so when the size limit left some out.
4. **I see my own hidden details, and only my password makes someone me.** After a failed sign-in, a connection is anonymous.
5. **No caller can change the directory.**
6. **Someone else's malformed message never disturbs my connection.**
