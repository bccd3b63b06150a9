test "questions are saved and read just as older nights have them" {
  (question, saved) = each(
    (Question.press, `"press"`),
    (Question.errand(:look(:road(:causeway))), `{"look":{"road":"causeway"}}`),
    (Question.errand(:look_in(5)), `{"look_in":5}`),
  )
  expect json.encode(question) == saved and json.try_decode<Question>(saved) == question
}
