# My surfaces are complex, so characteristic zero is fine.
Proposition 2.1 → Theorem 3.1: ALTERED, ASSUMPTIONS CHANGED
  draft: Let $X$ be a normal projective surface, and let $D$ be nef and big. Then $H^i(X, K_X + D) = 0$ for all $i > 0$.
  published Theorem 3.1: Let $S$ be a normal projective surface «of characteristic zero», and let $D$ be nef and big. Then $H^i(S,K_S+D)=0$ for all $i>0$.

Corollary 2.2 → Corollary 3.2: ALTERED through a result that it refers to, ASSUMPTIONS MAY HAVE CHANGED
  draft: Under the assumptions of Proposition 2.1, the adjoint system has dimension $\chi(\mathcal{O}_X) + D \cdot (D + K_X)/2 - 1$.
  published Corollary 3.2: Under the assumptions of Theorem 3.1, the adjoint system has dimension \[ \chi(\mathcal{O}_S)+D\cdot(D+K_S)/2-1. \]
  the draft refers to Proposition 2.1 → Theorem 3.1: ALTERED, ASSUMPTIONS CHANGED

# I only cite the first half.
Theorem 2.3(i) → Theorem 4.1: SPLIT, check its assumptions
  draft: Let $(X, L)$ be a polarized surface. Then«: (i)» the system $|K_X + 3L|$ has no base points«; (ii) the» divisor $K_X + 4L$ is very ample, and its image is projectively normal.
  published Theorem 4.1: Let $(S,A)$ be a polarized surface. Then the system $|K_S+3A|$ has no base points.
  published Theorem 4.2: Let $(S,A)$ be a polarized surface. Then the divisor $K_S+4A$ is very ample, and its image is projectively normal.
