# Picture Rounds With One Answer

An HTTP service that releases picture-choice rounds for a toddler game, checking in each language
that the spoken request fits exactly one picture.
