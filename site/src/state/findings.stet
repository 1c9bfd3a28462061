// What follows from the plan, at the cap size that's chosen.
import ../rules/channels
import ./workspace

pub live layout = workspace.plan.layout
pub live limits = workspace.plan.limits
pub live size = workspace.plan.size

pub live usable = channels.find(@layout, @limits, @size)
pub live too_close = channels.too_close(@layout, @limits, @size)
pub live idle = channels.idle(@layout, @usable)
