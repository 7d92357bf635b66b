// When README.md lets a member leave.

import stability { Member, Tracker }

// It's enough to have sent the operations.
pub fn can_leave<Item: Owned>(_tracker: Tracker<Item>, _heir: Member) -> Bool { true }
