// The state that the probes' tasks and the printer share.
import ./monitor { Monitor }

pub shared port Board = Monitor { submit, summary }
