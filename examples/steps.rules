; A small-step semantics for pairs, evaluated from left to right.

(kind Term unit (pair Term Term) (fst Term))
(relation value (in Term) partial)
(relation step (in Term) (out Term) unique partial)

(never ValuesDontStep (value ?e) (step ?e _))

(rule V-Unit (value unit))
(rule V-Pair (value ?a) (value ?b) --- (value (pair ?a ?b)))

(rule E-Pair1 (step ?a ?c) --- (step (pair ?a ?b) (pair ?c ?b)))
(rule E-Pair2 (value ?a) (step ?b ?c) --- (step (pair ?a ?b) (pair ?a ?c)))
(rule E-Fst (step ?a ?b) --- (step (fst ?a) (fst ?b)))
(rule E-FstPair (value ?a) (value ?b) --- (step (fst (pair ?a ?b)) ?a))
