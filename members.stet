// What it means for a breakdown to share out the selected keys. Only claims use these definitions.

import ./entries { Entry }
import ./progress { Standing }

// A key as a question sees it. `position` is its place in the order of entry.
pub spec data Member { position: Int, entry: Entry, segment: Text, standing: Standing }

pub spec fn standings_of(members: [Member]) -> [Standing] { members.map(member => member.standing) }
