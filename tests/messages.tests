import unused { Backward, Refusal, TooLarge, Unreadable }

expect "{Backward { first: 9, last: 1 }}" == "the range from 9 to 1 ends before it begins"
expect "{TooLarge {}}" == "a grid can have at most 2^127 - 1 cells"
expect "{Refusal.outside}" == "the value isn't in the domain"
expect "{Refusal.already_dealt}" == "the value has already been dealt"
expect "{Refusal.not_dealt}" == "the value hasn't been dealt"
expect "{Unreadable.damaged}" == "the saved state is damaged or cut short"
expect "{Unreadable.invalid}" == "the saved state isn't a valid one of this kind"
