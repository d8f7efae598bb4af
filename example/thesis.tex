\chapter{Background}
We follow the conventions of \cite{AB-draft}, and in particular \cite[Definition~1.1]{AB-draft}.
Nef divisors of positive square are big \cite[Lemma~1.2]{AB-draft}, and exceptional curves are
negative \cite[Lem.~1.3]{AB-draft}; compare \cite[Theorem~V.1.9]{Hartshorne}.
Our pencil has few reducible members by \cite[Lemma~1.4]{AB-draft}.

\chapter{Surfaces in characteristic $p$}
The higher cohomology vanishes \cite[Proposition~2.1]{AB-draft}, so the dimension is given by
\cite[Corollary~2.2]{AB-draft}. The system is free by \cite[Theorem~2.3(i)]{AB-draft}.
For Seshadri constants, see \cite[Lemma~1.2 and Theorem~2.4]{AB-draft}.

Boundedness is Corollary~2.5 of \cite{AB-draft}.
