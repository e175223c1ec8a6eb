# Notes

## Open questions
- **What is a line's context?** Here it's the writer's note on that line. The conversation's name
  and the neighboring lines aren't part of it, or one edit would have its neighbors paid for again.
  So two lines with the same speaker and text, and no note, share a translation.
- **What if a conversation needs more words than any translator's capacity?** It can't both stay
  together and fit. It's held, and the log says so, until someone raises a capacity or splits it.
- **How are writers and translators reached?** The spec doesn't say. Writers save JSON files in a
  folder, and translators are behind one HTTP portal, whose calls are our own design.

## Rules that must always hold
1. A translation of outdated text is never published as current.
2. Every published line has exactly its source's placeholders, and fits its length limit.
3. Earlier work is reused automatically only when the text, speaker and context all match.
4. We don't pay twice: a line that's edited back isn't ordered again, and neither is one whose
   order met a crash or a lost reply.
5. No translator is given more words than they have room for.
6. A conversation's lines are ordered together, and only once its writers have left it alone.
