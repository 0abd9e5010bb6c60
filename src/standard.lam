# The definitions and terms that the program starts with.

I = λx. x
K = λx y. x
S = λx y z. x z (y z)

true = λa b. a
false = λa b. b
if = λp a b. p a b
not = λp. p false true
and = λp q. p q false
or = λp q. p true q

pair = λa b s. s a b
first = λp. p true
second = λp. p false

succ = λn f x. f (n f x)
plus = λm n f x. m f (n f x)
times = λm n f. m (n f)
power = λm n f x. n m f x
pred = λn f x. n (λg h. h (g f)) (λu. x) (λu. u)
minus = λm n. n pred m
iszero = λn. n (λu. false) true

omega = (λx. x x) (λx. x x)  # never finishes
Y = λf. (λx. f (x x)) (λx. f (x x))  # for recursion
factorial = Y (λself n. if (iszero n) 1 (times n (self (pred n))))

(λx y. x y x) (y z)            # A name has to change
(λx y. y) (a b) c              # An argument is thrown away
plus 2 3                       # Adding numbers
times 2 3                      # Multiplying them
2 2                            # A clash, with no free variable in sight
and true (not false)           # Logic
second (pair 1 (succ 1))       # Taking a pair apart
S K K                          # The identity, the long way round
(λn. pair n n) (plus 1 1)      # Innermost-first saves work
K 1 (times 3 3)                # Outermost-first saves work
K I omega                      # Only two strategies finish
omega                          # No strategy finishes
factorial 3                    # Recursion
