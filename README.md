# Lambda Terms One Step Apart

A full-screen terminal program that reduces terms of the lambda calculus, one step at a time.
