# Notes

## Open questions
- **Is the folder shared between machines?** Taken as no. All exports that share a folder run on one
  machine, whose locks and clock they rely on.
- **Do the people who share it trust each other?** Taken as yes. Anyone who may write the folder may
  agree new shares, or submit under any title.
- **Is a title owed a slot that it isn't asking for?** Taken as no. A free slot goes to whoever is
  waiting, and no export is ever interrupted to make room. So a title that submits one export at a
  time can get less than its share.

## Rules that must always hold
1. No more exports start than there are slots, and no slot holds two.
2. Everyone who reads the same files picks the same next export: from the division that has used
   least for its share, the title that has used least for its share, and its oldest export.
3. Submitting more exports never increases a title's share.
4. An idle title's share goes to its own division first.
5. A running export is charged as it goes, and a killed one through its last recorded moment.
6. No second of slot time is charged twice.
7. No slot stays empty for an export that was killed or suspended while it waited.
