// Everyone who sends or receives mail at the Tolliver Clip Company.
import json { Json }

pub table Person | label: Str          | job: Str                    | is_colleague: Bool {
  you            | "You"               | "Deputy Head of Operations" | false
  odile          | "Odile"             | "Managing Director"         | true
  bernard        | "Bernard"           | "Finance"                   | true
  noor           | "Noor"              | "Legal"                     | true
  gus            | "Gus"               | "Facilities"                | true
  wen            | "Wen"               | "IT"                        | true
  rex            | "Rex"               | "Sales"                     | true
  kit            | "Kit"               | "Intern"                    | true
  impostor       | "0dile (personal)"  | "Unknown sender"            | false
  press          | "Fastener Weekly"   | "Trade paper"               | false
  ministry       | "Ministry of Forms" | "Customer"                  | false
  supplier       | "Wire & Sons"       | "Supplier"                  | false
  consultant     | "Blue Sky Partners" | "Consultants"               | false
  rival          | "United Staple"     | "Competitor"                | false
  city           | "City Hall"         | "Local government"          | false
  building       | "The building"      | "Automatic alerts"          | false
  calendar       | "The calendar"      | "Automatic reminders"       | false
  payroll        | "Payroll"           | "Automatic payments"        | false
  postmaster     | "Postmaster"        | "The mail server"           | false
}

pub Person is Json

pub type Colleague = Person where it.is_colleague

// Only an outsider can write out of the blue. Everyone else has to be acting on some mail.
pub fn Person.is_outsider(self) -> Bool { self != :you and not @is_colleague }

// The post's claims go by this, so a slip in the table mustn't let a colleague off them.
claim every person: Person {
  person.is_outsider()
    == (person is not :you | :odile | :bernard | :noor | :gus | :wen | :rex | :kit)
}

pub type Outsider = Person where it.is_outsider()

pub fn colleagues() -> List<Colleague> { Person.all.filter_map(person => Colleague.of(person)) }
