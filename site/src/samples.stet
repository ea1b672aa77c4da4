pub table Sample | label: Str | text: Str {
  lunch          | "Lunch"    | lunch_orders
  poem           | "Poem"     | dickinson
  rant           | "Rant"     | printer_rant
}

const lunch_orders = """
  Two eggs, over easy
  Tomato soup, no questions
  The usual for Margaret
  Fries for the table
  One very long noodle
  Pie. Then more pie.
  Whatever that dog is having
  Hold the onions, hold my calls
  Check, please. Split it eleven ways.
  """

// This is the first two verses of a poem by Emily Dickinson.
const dickinson = """
  Hope is the thing with feathers
  That perches in the soul,
  And sings the tune without the words,
  And never stops at all,
  And sweetest in the gale is heard;
  And sore must be the storm
  That could abash the little bird
  That kept so many warm.
  """

const printer_rant = """
  I ASKED FOR ONE PAGE.
  In black and white.
  So why, printer, do you need cyan?
  There is no jam. I have looked.
  We both know there is no jam.
  And now, at 3 a.m., unasked,
  you print all THIS.
  """
