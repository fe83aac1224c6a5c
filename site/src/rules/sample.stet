// A made-up hardware startup for the first visit. It can't pay every bill on time, so there's a
// discount to catch, one to let go, a grace period to use and a supplier to ask for time.
import ./books { Bill, Books, Customer, Invoice, Payroll }
import ./days { Day, monday_of }
import ./terms { Discount, Terms }

pub fn sample_books(today: Day) -> Books {
  // Dates count from the coming Monday, so that the payrolls are on Fridays.
  monday = monday_of(today + 6)
  Books {
    cash: 41_250.80,
    cash_day: today,
    cushion: 2000,
    bills: sample_bills(monday),
    payrolls: List.filled_by(4, i => Payroll {
      id: 11 + i,
      day: monday + 4 + 14 * i,
      amount: 18_400,
    }),
    customers: sample_customers(monday),
    next_id: 30,
    is_sample: true,
  }
}

fn sample_bills(monday: Day) -> List<Bill> {
  [
    Bill {
      id: 1,
      supplier: "Kestrel Circuits",
      note: "Prototype boards",
      terms: Terms {
        amount: 12_400,
        due: monday + 16,
        discount: Discount { percent: 2, last_day: monday + 1 },
        grace_days: 10,
        monthly_interest: 1.5,
      },
    },
    Bill {
      id: 2,
      supplier: "Paper Kite Design",
      note: "Packaging artwork",
      terms: Terms {
        amount: 4800,
        due: monday + 14,
        discount: Discount { percent: 3, last_day: monday + 2 },
        flat_fee: 75,
      },
    },
    Bill {
      id: 3,
      supplier: "Foundry Lane Studios",
      note: "Workshop rent",
      terms: Terms { amount: 6200, due: monday + 3, grace_days: 5, flat_fee: 310 },
      is_critical: true,
    },
    Bill {
      id: 4,
      supplier: "Stratus Cloud",
      note: "Hosting",
      terms: Terms { amount: 3184.62, due: monday + 7, grace_days: 7, monthly_interest: 1 },
      is_critical: true,
    },
    Bill {
      id: 5,
      supplier: "Marlow & Finch",
      note: "Patent filing",
      terms: Terms { amount: 11_750, due: monday + 8, grace_days: 7 },
    },
    Bill {
      id: 6,
      supplier: "Ridgeway Freight",
      note: "Pilot shipments",
      terms: Terms {
        amount: 1465.30,
        due: monday + 30,
        discount: Discount { percent: 2, last_day: monday + 10 },
        flat_fee: 40,
      },
    },
    Bill {
      id: 7,
      supplier: "Pinecrest Insurance",
      note: "Liability cover",
      terms: Terms { amount: 3340, due: monday + 11, grace_days: 14, flat_fee: 50 },
    },
  ]
}

fn sample_customers(monday: Day) -> List<Customer> {
  [
    Customer {
      id: 21,
      name: "Northwind Clinics",
      days_late: 12,
      invoices: [
        Invoice { id: 22, note: "Pilot, first half", due: monday - 3, amount: 21_500 },
        Invoice { id: 23, note: "Pilot, second half", due: monday + 25, amount: 21_500 },
      ],
    },
    Customer {
      id: 24,
      name: "Juniper Schools",
      days_late: 21,
      invoices: [Invoice { id: 25, note: "40 sensors", due: monday + 2, amount: 26_000 }],
    },
    Customer {
      id: 26,
      name: "Tidewater Labs",
      days_late: 2,
      invoices: [
        Invoice { id: 27, note: "Subscription", due: monday + 12, amount: 6800 },
        Invoice { id: 28, note: "Subscription", due: monday + 42, amount: 6800 },
      ],
    },
  ]
}
