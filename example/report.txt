Numbering
=========
Draft            Published                 Statement
Definition 1.1   Definition 1.1            unchanged, with X as S, L as A
Lemma 1.2        Lemma 1.3                 unchanged, with X as S
Lemma 1.3        Proposition 1.2           unchanged, with f as \varphi, X as S, Y as T
Lemma 1.4        -                         REMOVED, or rewritten past recognition
Proposition 2.1  Theorem 3.1               ALTERED, ASSUMPTIONS CHANGED
Corollary 2.2    Corollary 3.2             ALTERED through a result that it refers to, ASSUMPTIONS MAY HAVE CHANGED
Theorem 2.3      Theorem 4.1, Theorem 4.2  SPLIT, check its assumptions
Theorem 2.4      Theorem 2.1               ALTERED, check its assumptions
Corollary 2.5    Corollary 4.3             unchanged
-                Example 1.4               new

Changed statements
==================
Lemma 1.4: REMOVED, or rewritten past recognition
  draft: Every pencil of rational curves has at most finitely many reducible members.

Proposition 2.1 → Theorem 3.1: ALTERED, ASSUMPTIONS CHANGED
  draft: Let $X$ be a normal projective surface, and let $D$ be nef and big. Then $H^i(X, K_X + D) = 0$ for all $i > 0$.
  published Theorem 3.1: Let $S$ be a normal projective surface «of characteristic zero», and let $D$ be nef and big. Then $H^i(S,K_S+D)=0$ for all $i>0$.

Corollary 2.2 → Corollary 3.2: ALTERED through a result that it refers to, ASSUMPTIONS MAY HAVE CHANGED
  draft: Under the assumptions of Proposition 2.1, the adjoint system has dimension $\chi(\mathcal{O}_X) + D \cdot (D + K_X)/2 - 1$.
  published Corollary 3.2: Under the assumptions of Theorem 3.1, the adjoint system has dimension \[ \chi(\mathcal{O}_S)+D\cdot(D+K_S)/2-1. \]
  the draft refers to Proposition 2.1 → Theorem 3.1: ALTERED, ASSUMPTIONS CHANGED

Theorem 2.3 → Theorem 4.1, Theorem 4.2: SPLIT, check its assumptions
  draft: Let $(X, L)$ be a polarized surface. Then«: (i)» the system $|K_X + 3L|$ has no base points«; (ii) the» divisor $K_X + 4L$ is very ample, and its image is projectively normal.
  published Theorem 4.1: Let $(S,A)$ be a polarized surface. Then the system $|K_S+3A|$ has no base points.
  published Theorem 4.2: Let $(S,A)$ be a polarized surface. Then the divisor $K_S+4A$ is very ample, and its image is projectively normal.

Theorem 2.4 → Theorem 2.1: ALTERED, check its assumptions
  draft: If $(X, L)$ is a polarized surface with $L^2 \geq 5$, then the Seshadri constant of $L$ at a very general point is at least $«1»$.
  published Theorem 2.1: If $(S,A)$ is a polarized surface with $A^2\geq 5$, then the Seshadri constant of $A$ at a very general point is at least $«2»$.

Citations of results that were split, altered or removed (5)
============================================================
thesis.tex:5:58: \cite[Lemma~1.4]{AB-draft}
  Lemma 1.4: REMOVED, or rewritten past recognition
thesis.tex:8:55: \cite[Proposition~2.1]{AB-draft}
  Proposition 2.1 → Theorem 3.1: ALTERED, ASSUMPTIONS CHANGED
thesis.tex:9:22: \cite[Corollary~2.2]{AB-draft}
  Corollary 2.2 → Corollary 3.2: ALTERED through a result that it refers to, ASSUMPTIONS MAY HAVE CHANGED
thesis.tex:9:77: \cite[Theorem~2.3(i)]{AB-draft}
  Theorem 2.3 → Theorem 4.1, Theorem 4.2: SPLIT, check its assumptions
thesis.tex:10:62: \cite[Lemma~1.2 and Theorem~2.4]{AB-draft}
  Lemma 1.2 → Lemma 1.3: unchanged, with X as S
  Theorem 2.4 → Theorem 2.1: ALTERED, check its assumptions

Citations to update by hand (1)
===============================
thesis.tex:12:39: \cite{AB-draft}
  left as it is, since a result is named beside it, outside its brackets
  Corollary 2.5 → Corollary 4.3: unchanged

Citations updated (3)
=====================
thesis.tex:2:87: \cite[Definition~1.1]{AB-draft}
  now \cite[Definition~1.1]{AB}
  Definition 1.1 → Definition 1.1: unchanged, with X as S, L as A
thesis.tex:3:58: \cite[Lemma~1.2]{AB-draft}
  now \cite[Lemma~1.3]{AB}
  Lemma 1.2 → Lemma 1.3: unchanged, with X as S
thesis.tex:4:26: \cite[Lem.~1.3]{AB-draft}
  now \cite[Prop.~1.2]{AB}
  Lemma 1.3 → Proposition 1.2: unchanged, with f as \varphi, X as S, Y as T

Citations of the paper as a whole (1)
=====================================
thesis.tex:2:36: \cite{AB-draft}

The updated thesis is in updated.
