# What we know about an applicant.
fact age "Your age": whole number from 0 to 120
fact gpa "Your grade average": number from 0 to 4.0
fact income "Your family's yearly income in dollars": whole number from 0
fact field "Your field of study": one of "Nursing", "Biology", "History", other
fact veteran: yes "You are a veteran", no "You are not a veteran"

award "Prairie Health Scholarship" {
  age >= 17
  and field in ("Nursing", "Biology")
  and (gpa >= 3.5 or (veteran and gpa >= 3.0))
  and not (income > 60,000 and age < 24)
}
