fact age "Your age": whole number from 0 to 120
fact gpa "Your grade average": number from 0 to 4.0

award "Returning Student Grant" {
  age >= 25
  and (age < 21 or gpa >= 3.0)
}

award "Honors Prize" {
  gpa >= 3.8
  and not (age > 30 or gpa > 3.5)
}
