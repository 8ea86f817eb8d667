# Payroll tables

An HTTP service that publishes compact payroll lookup tables from drafted deduction formulas.
