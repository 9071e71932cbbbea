; Division, with numerals that no kind has to list.

(kind Int ...)
(kind Term (num Int) (div Int Int))
(kind Answer error (ok Int))

(relation quotient (in Int) (in Int) (out Int) unique partial)
(relation eval (in Term) (out Answer) unique)

(rule E-Num (eval (num ?n) (ok ?n)))
(rule E-DivZero (eval (div _ 0) error))
(rule E-Div (!= ?n 0) (quotient ?m ?n ?q) --- (eval (div ?m ?n) (ok ?q)))
