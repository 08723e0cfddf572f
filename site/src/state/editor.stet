// The project that's open.
import ../rules/mix
import ../rules/templates

pub var project = templates.example()
pub live lanes = mix.lanes(@project)
