# Notes

## Open questions
- **Who decides?** SPEC.md doesn't say. One coordinator grants authority and assigns the spares. It
  keeps its records on disk, and may crash or be cut off. Every line then stops within a second, and
  resumes when the coordinator is back. Should the coordinator be replicated?
- **What survives a crash?** Servers and spares keep a line's state only in memory. If every copy is
  gone, the line stays down, since starting it afresh would lose acknowledged state. Should an
  operator be able to start it anyway?
- **Is a spare ever given back?** Not while it works. A repaired server shadows its own line, and
  only runs it again if the spare fails.
- **May an unprotected line go on?** It does, and acknowledges state that only its server holds.

## Rules that must always hold
1. No acknowledged state is lost: a spare takes over only with all of it.
2. Two machines never run one line at once: a spare takes over only after the old server's authority
   has expired.
3. A spare never runs two lines.
4. When several lines fail together, as many are restored as the ready spares allow.
5. A takeover doesn't spend another line's only spare if a different choice would cost nothing.
6. A spare shadows only lines that it's wired to, and no more than it has room for.
7. The cover is rearranged to protect as many lines as it can, and no line loses its only ready
   spare along the way.
