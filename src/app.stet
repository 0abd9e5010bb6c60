// The state of the interface. This module knows nothing about the screen.
import ./term { Term }

pub type App { pub readonly term: Term }

pub fn App.new(take term: Term) -> App { App { term } }
