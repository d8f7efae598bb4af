Adjoint linear systems on surfaces (draft). An invented paper, for trying the command.

## Definition 1.1
A \emph{polarized surface} is a pair $(X, L)$, where $X$ is a smooth projective surface
and $L$ is an ample divisor on $X$.

## Lemma 1.2
Let $D$ be a nef divisor on a surface $X$ with $D^2 > 0$. Then $D$ is big.
## Proof
By Riemann--Roch, $h^0(X, mD)$ grows like $m^2 D^2 / 2$.

## Lemma 1.3
Let $f \colon X \to Y$ be a birational morphism of normal surfaces. Then the intersection
form on the exceptional curves of $f$ is negative definite.
## Proof
Pull back an ample divisor from $Y$, and apply the Hodge index theorem.

## Lemma 1.4
Every pencil of rational curves has at most finitely many reducible members.
## Proof
Each reducible member raises the Picard number.
## End

We now turn to vanishing. Text like this, outside the marks, is ignored.

## Proposition 2.1
Let $X$ be a normal projective surface, and let $D$ be nef and big.
Then $H^i(X, K_X + D) = 0$ for all $i > 0$.
## Proof
Pass to a resolution, use Lemma 1.3 to perturb the pullback, and take a cyclic cover.

## Corollary 2.2
Under the assumptions of Proposition 2.1, the adjoint system has dimension
$\chi(\mathcal{O}_X) + D \cdot (D + K_X)/2 - 1$.
## Proof
Combine Proposition 2.1 with Riemann--Roch.

## Theorem 2.3
Let $(X, L)$ be a polarized surface. Then:
(i) the system $|K_X + 3L|$ has no base points;
(ii) the divisor $K_X + 4L$ is very ample, and its image is projectively normal.
## Proof
A base point gives an unstable bundle of rank two, against Lemma 1.2. For (ii), repeat this
with a subscheme of length two, and use Proposition 2.1 for the multiplication maps.

## Theorem 2.4
If $(X, L)$ is a polarized surface with $L^2 \geq 5$, then the Seshadri constant of $L$ at
a very general point is at least $1$.
## Proof
Deform a curve of high multiplicity, and apply Lemmas 1.2 and 1.3.

## Corollary 2.5
The polarized surfaces with a fixed Hilbert polynomial form a bounded family.
## Proof
Embed them by Theorem 2.3, and use the Hilbert scheme.
