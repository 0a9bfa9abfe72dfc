# Speaking Under the Crown

A language game for the terminal. You're a baker who wears the king's hat for a day.
