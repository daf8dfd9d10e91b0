// Amounts that carry their own breakdown of charges.

pub module

import ./core/amount
import ./core/balance
import ./core/charge
import ./core/credit_note
import ./core/line
import ./core/order
import ./core/problem
import ./core/refusal
import ./core/schedule
import ./core/subtotal
import ./core/summary

// A flat or percentage charge. Make one with `Charge.flat` or `Charge.percent`.
pub type Charge = charge.Charge
pub type Rule = charge.Rule
pub type Percentage = charge.Percentage
pub type Percent = charge.Percent
pub type Base = charge.Base

// The charges that apply together, in the order in which they're levied.
pub type Schedule = schedule.Schedule
pub type ScheduleError = schedule.ScheduleError
pub type ScheduleFault = schedule.ScheduleFault

// A net, its charges and their gross, in whole minor units.
pub type Amount = amount.Amount
pub type Figure = subtotal.Figure
pub type Problem = problem.Problem

// How rounding each line differs from rounding the total.
pub type RoundingReport = amount.RoundingReport

// A charge at one rate, and its base. `Amount.summary` lists them.
pub type SummaryRow = summary.SummaryRow

// What's left of an amount that's being reversed a part at a time.
pub type Balance = balance.Balance

// Labeled lines that share vouchers, and are each returned or refunded at their own rates.
pub type Order = order.Order
pub type OrderLine = line.OrderLine
pub type OrderError = refusal.OrderError
pub type OrderFault = refusal.OrderFault

// What one return or refund on an order gave back.
pub type CreditNote = credit_note.CreditNote
pub type CreditLine = credit_note.CreditLine

// The net, the gross or a charge. Only claims use it.
pub type Measure = amount.Measure
