// The passages that are the same every day.

pub const introduction = """
  SPEAKING UNDER THE CROWN

  "One day," says the king, pulling your floury cap over his ears. "Nobody here
  looks below the hat." He leaves you his crown and his old tutor, and goes off
  to ruin your dough.

  "They won't look, but they will listen," whispers the tutor. "In the court
  tongue, every ending says who outranks whom, and who is close to whom."
  """

pub const farewell = "You hang the crown on a doorknob, and go to see about your bread."
