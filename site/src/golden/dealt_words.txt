THE: determiner
MY: determiner
BEARS: noun (plural); verb (singular subject, needs an object)
BLIND: adjective; noun (plural, needs a determiner); verb (plural subject, needs an object)
BOATS: noun (plural)
BRAVE: adjective; noun (plural, needs a determiner); verb (plural subject, needs an object)
CALM: adjective; noun (singular); verb (plural subject, may have an object)
CLEAR: adjective; verb (plural subject, may have an object)
COLD: adjective; noun (singular)
DARK: adjective; noun (singular, needs a determiner)
DEEP: adjective; noun (singular, needs a determiner); adverb
DREAMS: noun (plural); verb (singular subject, may have an object)
DRY: adjective; verb (plural subject, may have an object)
EMPTY: adjective; verb (plural subject, may have an object)
FALLS: noun (plural, needs a determiner); verb (singular subject, no object)
FAST: adjective; noun (singular, needs a determiner); verb (plural subject, no object); adverb
FELT: adjective; noun (singular); verb (any subject, needs an object or an adjective)
FLIES: noun (plural); verb (singular subject, may have an object)
FREE: adjective; verb (plural subject, needs an object); adverb
GIANT: adjective; noun (singular, needs a determiner)
GLASS: adjective; noun (singular)
GOLD: adjective; noun (singular)
GRAVE: adjective; noun (singular, needs a determiner)
GREEN: adjective; noun (singular)
GUARDS: noun (plural); verb (singular subject, needs an object)
HOLLOW: adjective; noun (singular, needs a determiner); verb (plural subject, needs an object)
IRON: adjective; noun (singular); verb (plural subject, needs an object)
LEAVES: noun (plural); verb (singular subject, may have an object)
LEFT: adjective; verb (any subject, may have an object); adverb
LIGHT: adjective; noun (singular); verb (plural subject, needs an object)
LOST: adjective; noun (plural, needs a determiner); verb (any subject, may have an object)
MAN: noun (singular, needs a determiner); verb (plural subject, needs an object)
NEAR: adjective; verb (plural subject, needs an object); adverb; preposition
OLD: adjective; noun (plural, needs a determiner)
OPEN: adjective; verb (plural subject, may have an object)
PAPER: adjective; noun (singular); verb (plural subject, needs an object)
PAST: adjective; noun (singular, needs a determiner); adverb; preposition
QUIET: adjective; noun (singular); verb (plural subject, needs an object)
RINGS: noun (plural); verb (singular subject, may have an object)
ROCKS: noun (plural); verb (singular subject, may have an object)
ROSE: adjective; noun (singular, needs a determiner); verb (any subject, no object)
ROUND: adjective; verb (plural subject, needs an object); preposition
SAILS: noun (plural); verb (singular subject, may have an object)
SALT: adjective; noun (singular); verb (plural subject, needs an object)
SECRET: adjective; noun (singular, needs a determiner)
SHIPS: noun (plural); verb (singular subject, needs an object)
SILVER: adjective; noun (singular)
SLOW: adjective; verb (plural subject, may have an object); adverb
STARS: noun (plural)
STILL: adjective; verb (plural subject, needs an object); adverb
STONE: adjective; noun (singular); verb (plural subject, needs an object)
TAME: adjective; verb (plural subject, needs an object)
TURNS: noun (plural); verb (singular subject, may have an object or an adjective)
WARM: adjective; verb (plural subject, may have an object)
WAVES: noun (plural); verb (singular subject, may have an object)
WILD: adjective; noun (singular, needs a determiner)
