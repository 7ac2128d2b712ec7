# Customer Name Intake

A full-screen terminal form that records a customer's name as its owner uses it.
