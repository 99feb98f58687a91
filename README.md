# Vending route cash reconciler

An HTTP service that reconciles the products and the cash of vending machines. SPEC.md has its
routes and rules.
