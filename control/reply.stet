// What a block's readers tell it, against the flow of the signals. That answers two questions:
// which of its moves are blocked, and whether the loops behind it should track.
import ./limits { Limits, dead_end }
import ./request { Request }

// A signal that's cut off from every output is blocked both ways.
pub data Reply { limits: Limits, request: Request }
  where request is :live or not (limits.can_rise() or limits.can_fall())

// The reply to a signal that goes two ways.
pub fn Reply.merged(self, other: Reply) -> Reply {
  Reply { limits: @limits.merged(other.limits), request: @request.merged(other.request) }
}

// Where merging starts, since merging another reply with this one leaves it as it is.
pub const unread = Reply { limits: dead_end, request: :unread }
