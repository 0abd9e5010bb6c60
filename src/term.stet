// Terms of the lambda calculus. They keep their names, since renaming is something to be shown.

// The parameter of a function. `serial` tells apart the λs that were written in the source, and
// stays with a binder when it's copied or renamed. It has no effect on what a term means.
pub data Binder { name: Text, serial: Int }

pub type Term = variable(Text) | function(Binder, Frozen<Term>) | call(Frozen<Term>, Frozen<Term>)

// The most parts that a term may have. It keeps a growing term from using up the memory or the
// stack.
pub const max_parts = 20_000

pub fn function(take binder: Binder, take body: Term) -> Term { :function(binder, Frozen.of(body)) }

pub fn call(take left: Term, take right: Term) -> Term { :call(Frozen.of(left), Frozen.of(right)) }
