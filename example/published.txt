Adjoint linear systems on surfaces (as published). An invented paper, for trying the command.

## Definition 1.1
A \emph{polarized surface} is a pair $(S,A)$, where $S$ is a smooth projective surface and $A$ is
an ample divisor on $S$.

## Proposition 1.2
Let $\varphi\colon S\to T$ be a birational morphism of normal surfaces. Then the intersection form
on the exceptional curves of $\varphi$ is negative definite.
## Proof
This follows from the Hodge index theorem, applied to the pullback of an ample divisor.

## Lemma 1.3
Let $D$ be a nef divisor on a surface $S$ with $D^2>0$. Then $D$ is big.
## Proof
By Riemann--Roch, $h^0(S,nD)$ grows like $n^2D^2/2$.

## Example 1.4
Raynaud's fibrations violate Kodaira vanishing in every positive characteristic.

## Theorem 2.1
If $(S,A)$ is a polarized surface with $A^2\geq 5$, then the Seshadri constant of $A$ at a very
general point is at least $2$.
## Proof
Deform a curve of high multiplicity, and apply Lemma 1.3 and Proposition 1.2.

## Theorem 3.1
Let $S$ be a normal projective surface of characteristic zero, and let $D$ be nef and big. Then
$H^i(S,K_S+D)=0$ for all $i>0$.
## Proof
Pass to a resolution, use Proposition 1.2 to perturb the pullback, and take a tame cyclic cover.

## Corollary 3.2
Under the assumptions of Theorem 3.1, the adjoint system has dimension
\[ \chi(\mathcal{O}_S)+D\cdot(D+K_S)/2-1. \]
## Proof
Combine Theorem 3.1 with Riemann--Roch.

## Theorem 4.1
Let $(S,A)$ be a polarized surface. Then the system $|K_S+3A|$ has no base points.
## Proof
A base point gives an unstable bundle of rank two, against Lemma 1.3.

## Theorem 4.2
Let $(S,A)$ be a polarized surface. Then the divisor $K_S+4A$ is very ample, and its image is
projectively normal.
## Proof
Argue as for Theorem 4.1 with a subscheme of length two, and use Theorem 3.1 for the
multiplication maps.

## Corollary 4.3
The polarized surfaces with a fixed Hilbert polynomial form a bounded family.
## Proof
Embed them by Theorem 4.2, and use the Hilbert scheme.
