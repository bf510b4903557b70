expect split("... 😢").is_empty()

expect split("Peña can't pay $900/month.").map(word => word.text).join("|")
  == "Peña|can't|pay|900|month"

expect split("(A请投)").map(word => word.offset) == [1, 2, 5]
expect distinct_in("No, no, NO way!").keys() == ["no", "way"]
