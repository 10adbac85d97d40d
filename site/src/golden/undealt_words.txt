HER: determiner
AMBER: adjective; noun (singular)
MOON: noun (singular, needs a determiner)
PLAIN: adjective; noun (singular, needs a determiner)
SHADOWS: noun (plural); verb (singular subject, needs an object)
SINGS: verb (singular subject, may have an object)
SMOOTH: adjective; verb (plural subject, needs an object)
UNDER: preposition
